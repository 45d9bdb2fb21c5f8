#!/bin/sh
# Runs the built program, $PROGRAM, in an empty folder.
set -eu

# The smallest and the largest puzzle numbers.
for number in 0 9223372036854775807; do
  "$PROGRAM" puzzle "$number" -o puzzle.svg
  "$PROGRAM" puzzle "$number" | cmp - puzzle.svg
  grep -q ">Puzzle $number<" puzzle.svg

  "$PROGRAM" key "$number" -o key.svg
  grep -q ">Key to puzzle $number<" key.svg

  # A viewer shows nothing of an SVG file that isn't well-formed XML.
  python3 -c 'from xml.dom.minidom import parse; parse("puzzle.svg"); parse("key.svg")'
done

"$PROGRAM" --help | grep -q usage
