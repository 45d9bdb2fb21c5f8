#!/usr/bin/env python3
# Rule 4: the key's millimeters are a real ruler's. This prints each kind of file from Chromium,
# sideways, at 100% and with its usual margins, and measures every sheet's picture in the PDF.
import base64
import json
import os
import re
import shutil
import subprocess
import sys
import zlib
from pathlib import Path

PAPERS = {"A4": (210, 297), "US Letter": (215.9, 279.4)}
MM_PER_INCH = 25.4

# Each command, its file, how many sheets it should take and how many of them have a picture.
FILES = [
    ("puzzle 7", "puzzle.svg", 1, 1),
    ("puzzle 1855", "noted.svg", 1, 1),
    ("key 7", "key.svg", 1, 1),
    ("puzzle 7 --guided", "guided.svg", 1, 1),
    ("key 7 --guided", "guided-key.svg", 1, 1),
    ("set 7", "set.html", 6, 6),
    ("set 7 --example 1", "example-7.html", 7, 7),
    ("set 20 --each 6 --example 500", "example-20.html", 19, 19),
    ("answers 0 --each 6", "answers.html", 19, 18),
]


class Browser:
    """Drives Chromium by its DevTools protocol, which it reads from file 3 and writes to file 4."""

    def __init__(self):
        flags = "--headless --no-sandbox --remote-debugging-pipe --user-data-dir=profile"
        command = f"exec chromium {flags} 3<&0 4>&1 >/dev/null 2>&1"
        self.process = subprocess.Popen(
            command, shell=True, bufsize=0, stdin=subprocess.PIPE, stdout=subprocess.PIPE
        )
        self.unread, self.last_id = b"", 0

    def call(self, method, session=None, **params):
        self.last_id += 1
        request = {"id": self.last_id, "method": method, "params": params}
        if session:
            request["sessionId"] = session
        self.process.stdin.write(json.dumps(request).encode() + b"\0")
        return self.wait_for(lambda message: message.get("id") == self.last_id)["result"]

    def wait_for(self, is_wanted):
        while True:
            while b"\0" not in self.unread:
                self.unread += self.process.stdout.read(65536) or sys.exit("Chromium stopped")
            message, self.unread = self.unread.split(b"\0", 1)
            if is_wanted(message := json.loads(message)):
                return message

    def open(self, path):
        tab = self.call("Target.createTarget", url="about:blank")["targetId"]
        session = self.call("Target.attachToTarget", targetId=tab, flatten=True)["sessionId"]
        self.call("Page.navigate", session, url=path.resolve().as_uri())
        loaded = "new Promise(done => document.readyState == 'complete' ? done() : onload = done)"
        self.call("Runtime.evaluate", session, expression=loaded, awaitPromise=True)
        return session

    def print(self, path, paper):
        session = self.open(path)
        width, height = (side / MM_PER_INCH for side in paper)
        options = {"landscape": True, "scale": 1, "paperWidth": width, "paperHeight": height}
        return base64.b64decode(self.call("Page.printToPDF", session, **options)["data"])

    def close(self):
        self.process.stdin.close()
        self.process.wait()


def first_page(pdf):
    return zlib.decompress(re.search(rb"stream\n(.*?)endstream", pdf, re.S)[1]).decode()


def all_pages(pdf):
    pages = []
    for number in re.findall(rb"/Contents (\d+) 0 R", pdf):
        packed = re.search(rb"\n%s 0 obj\n.*?stream\n(.*?)endstream" % number, pdf, re.S)[1]
        pages.append(zlib.decompress(packed).decode())
    return pages


def picture_width(drawing):
    """Returns how many millimeters wide the first 250 by 116 rectangle is printed."""
    scales = [1.0]
    for line in drawing[: drawing.index("250 116 re")].splitlines():
        if line == "q":
            scales.append(scales[-1])
        elif line == "Q":
            scales.pop()
        elif line.endswith(" cm"):
            scales[-1] *= float(line.split()[0])
    return 250 * scales[-1] / 72 * MM_PER_INCH


def main():
    if not shutil.which("chromium"):
        Path(os.environ["SKIP_FILE"]).write_text("Chromium isn't installed")
        return

    browser, faults = Browser(), []
    try:
        for command, file, sheet_count, picture_count in FILES:
            page = Path(file)
            subprocess.run([os.environ["PROGRAM"], *command.split(), "-o", page], check=True)
            for name, paper in PAPERS.items():
                sheets = all_pages(browser.print(page, paper))
                widths = [picture_width(sheet) for sheet in sheets if "250 116 re" in sheet]

                # Chromium rounds the page to whole pixels, and one is about a quarter millimeter.
                are_true = all(abs(width - 250) <= 0.25 for width in widths)
                if (len(sheets), len(widths)) != (sheet_count, picture_count) or not are_true:
                    faults.append(f"{command} on {name}: {len(sheets)} sheet(s), {widths} mm wide")
    finally:
        browser.close()

    if faults:
        sys.exit("\n".join(faults))


if __name__ == "__main__":
    main()
