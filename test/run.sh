#!/bin/sh
# Runs the built program, $PROGRAM, in an empty folder.
set -eu

# The smallest and the largest puzzle numbers.
for number in 0 9223372036854775807; do
  "$PROGRAM" puzzle "$number" -o puzzle.svg
  "$PROGRAM" puzzle "$number" | cmp - puzzle.svg
  grep -q ">Puzzle $number<" puzzle.svg

  "$PROGRAM" key "$number" -o key.svg
  grep -q ">Key to puzzle $number<" key.svg

  "$PROGRAM" puzzle "$number" --guided -o guided.svg
  "$PROGRAM" key "$number" --guided -o guided-key.svg

  "$PROGRAM" set "$number" --each 6 -o set.html
  grep -q ">Set $number, 18 of 18<" set.html

  "$PROGRAM" answers "$number" --each 6 -o answers.html
  grep -q ">Set $number, 18 of 18<" answers.html

  # A viewer shows nothing of an SVG file that isn't well-formed XML.
  for page in *.svg; do
    python3 -c 'import sys; from xml.dom.minidom import parse; parse(sys.argv[1])' "$page"
  done
done

# The largest set, with the largest number that isn't in it and then the largest of all.
"$PROGRAM" set 9223372036854775807 --each 6 --example 9223372036854775806 -o example.html
grep -q ">Set 9223372036854775807, worked example<" example.html

"$PROGRAM" set 0 --each 6 --example 9223372036854775807 -o example.html
grep -q ">Key to puzzle 9223372036854775807<" example.html

"$PROGRAM" --help | grep -q usage
