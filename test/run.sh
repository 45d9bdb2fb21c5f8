#!/bin/sh
# Runs the built program, $PROGRAM, in an empty folder.
set -eu

# The smallest and the largest puzzle numbers.
for number in 0 9223372036854775807; do
  "$PROGRAM" puzzle "$number" -o saved.svg
  "$PROGRAM" puzzle "$number" | cmp - saved.svg
  grep -q ">Puzzle $number<" saved.svg
  "$PROGRAM" key "$number" | grep -q ">Key to puzzle $number<"
done

"$PROGRAM" --help | grep -q usage
