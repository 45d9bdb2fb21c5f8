#!/usr/bin/env python3
# Rule 6: neither trail hides the other. This checks that Chromium mixes the paints as the tests'
# own printer does, in every picture of 5096, on screen and in a PDF.
import base64
import os
import re
import shutil
import struct
import subprocess
import sys
import zlib
from pathlib import Path

from browser_print import PAPERS, Browser, first_page

# Returns, for each picture, where on the screen there's A alone, B alone and both. The page is
# enlarged first, so that even in a small picture a whole pixel lies inside the paint.
FIND_PLACES = """
document.documentElement.style.cssText = "width: 2790px; height: 2100px";
[...document.querySelectorAll("svg svg")].map(picture =>
  [["a", 100], ["b", 170], ["a", 20]].map(([letter, left]) => {
    const trail = picture.querySelector(`.trail-${letter}`);
    const point = [...trail.points].find(point => point.x > left);
    const { x, y } = point.matrixTransform(trail.getScreenCTM());
    return { x, y };
  }))
"""


def lightness(red, green, blue):
    return 0.3 * red + 0.59 * green + 0.11 * blue


def gray_at(browser, session, place):
    clip = {"x": int(place["x"]), "y": int(place["y"]), "width": 1, "height": 1, "scale": 1}
    png = base64.b64decode(browser.call("Page.captureScreenshot", session, clip=clip)["data"])

    packed, at = b"", 8
    while at < len(png):
        size, kind = struct.unpack_from(">I4s", png, at)
        if kind == b"IDAT":
            packed += png[at + 8 : at + 8 + size]
        at += size + 12

    # A row begins with its filter's number, and no filter changes a picture's first pixel.
    return lightness(*zlib.decompress(packed)[1:4]) / 255


def grays_on_screen(browser, page):
    """Returns how light A alone, B alone and their overlap are, in each picture."""
    session = browser.open(page)
    screen = {"width": 2790, "height": 2100, "deviceScaleFactor": 1, "mobile": False}
    browser.call("Emulation.setDeviceMetricsOverride", session, **screen)
    found = browser.call("Runtime.evaluate", session, expression=FIND_PLACES, returnByValue=True)
    pictures = found["result"]["value"]
    return [[gray_at(browser, session, place) for place in places] for places in pictures]


def grays_in_print(browser, page):
    """Returns the same, from the colors and opacities that the PDF gives the coats of paint."""
    pdf = browser.print(page, PAPERS["A4"])
    opacities = {int(n): float(x) for n, x in re.findall(rb"(\d+) 0 obj\n<</CA ([\d.]+)", pdf)}

    # A coat is a color, perhaps a change of opacity, and a line of hundreds of steps.
    coat = r"(.*) RG .*\n(?:/G(\d+) gs\n)?.* m\n(?:.* l\n){200,}S"
    pictures = []
    for coats in filter(None, (re.findall(coat, part) for part in first_page(pdf).split("\nQ\n"))):
        paints, both, opacity = set(), 1.0, 1.0
        for color, state in coats:
            paint = lightness(*map(float, color.split()))
            opacity = opacities[int(state)] if state else opacity
            both += (paint - both) * opacity
            paints.add(paint)
        pictures.append([*sorted(paints), both])
    return pictures


def main():
    if not shutil.which("chromium"):
        Path(os.environ["SKIP_FILE"]).write_text("Chromium isn't installed")
        return

    browser, faults = Browser(), []
    try:
        for command, picture_count in [("puzzle", 1), ("key", 3)]:
            page = Path(f"{command}.svg")
            subprocess.run([os.environ["PROGRAM"], command, "5096", "-o", page], check=True)
            for read in [grays_on_screen, grays_in_print]:
                grays = read(browser, page)
                are_plain = all(a + 0.15 < both < b - 0.15 for a, b, both in grays)
                if len(grays) != picture_count or not are_plain:
                    faults.append(f"{command}, {read.__name__}: A, B and both are {grays}")
    finally:
        browser.close()

    if faults:
        sys.exit("\n".join(faults))


if __name__ == "__main__":
    main()
