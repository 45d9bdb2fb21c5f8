#!/usr/bin/env python3
# Rule 5: a number keeps its puzzle. Each line of old_numbers.txt is what a number gave when sheets
# were first printed, so if this fails, mend the program and leave that file alone.
#
# It reads only the key, since src/key_sheet.tests checks that a key has its puzzle's trails. Colors
# and layout are left out of the comparison, and so are free to change.
import os
import re
import subprocess
import sys
import zlib
from concurrent.futures import ThreadPoolExecutor
from pathlib import Path


def describe(number):
    """Returns the number, its answer, its bicycle's length and a checksum of every printed point."""
    key = subprocess.check_output([os.environ["PROGRAM"], "key", number], encoding="utf-8")
    front, direction = re.search(r">(\w) was in front, riding ([\w ]+)<", key).groups()
    length = re.search(r"is always (\d+) mm", key).group(1)
    trails = sorted(set(re.findall(r'<polyline [^>]*points="([^"]*)"', key)))
    checksum = zlib.crc32("\n".join(trails).encode())
    return f"{number} {front} {direction} {length} {checksum:08x}"


def main():
    printed = Path(__file__).with_suffix(".txt").read_text().splitlines()
    with ThreadPoolExecutor(4) as pool:
        today = list(pool.map(describe, [line.split()[0] for line in printed]))

    changed = [(old, new) for old, new in zip(printed, today) if old != new]
    for old, new in changed[:10]:
        print(f"was {old}\nnow {new}", file=sys.stderr)
    if changed:
        sys.exit(f"{len(changed)} of {len(printed)} printed sheets would lose their keys")


if __name__ == "__main__":
    main()
