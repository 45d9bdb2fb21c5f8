# Notes

## Open questions about the spec
- Is "one fixed length" one length for each ride, or one for all puzzles? Here it's one for each
  ride, so that solving one puzzle doesn't give away the next one's length.
- How much is "clearly measurable"? Here it's 5 mm on the printed page, as rule 3 says.
- What should a key do when no four arrows are found that keep off the other trail's paint until
  their last 5 mm? That's about 1 key in 500, such as 148. Here it keeps an arrow that touches the
  paint early, whose number is still right for where it ends. It could show fewer arrows instead.
  Discarding the ride would change which puzzle a number gives, against rule 6.
- May one trail hide the other? Here A is painted over B, so where the rider goes straight, B can be
  out of sight. That's for 15 mm or more in about 1 puzzle in 100, and for 43 mm in 5096. See-through
  paint would show both.

## Rules that must always hold
1. The trails come from one bicycle. Its rear wheel always points at its front wheel, a fixed
   distance away.
2. The answer in the key passes the ruler test on the trails as they're printed, and no other choice
   does.
3. Each of the other three choices fails clearly. Whatever length I try, from 0 to 100 mm, the ruler
   somewhere ends at least 5 mm from the trail that it should touch.
4. Only the shape of the trails gives the answer away. I never see where a trail starts or stops,
   and the colors, the letters and the file's source tell me nothing.
5. The key's numbers are what my own ruler would read. They're equal in the true direction, and
   plainly unequal in the other.
6. A puzzle's number always gives the same puzzle, and the key that belongs to it.

## Other rules
- A bicycle is a whole number of millimeters long on the page, from 24 to 34. The puzzle sheet says
  only that it's under 100.
- Lengths and misses are measured to the middle of the paint, which is 1.3 mm wide.
- Both trails cross the picture from its left edge to its right edge, once, so "left to right" has
  one meaning even when the ride loops.
- In the ruler test, any place where the ruler meets the other trail counts, and not just the first.
  A length that ends outside the picture counts against no choice, but a ruler that never meets the
  other trail still counts at the lengths that end inside. The puzzle sheet says the same.
- The key only draws lines that are easy to read, and a ride is discarded unless those lines alone
  rule out the three wrong choices.
- An arrow keeps off the other trail's paint until its last 5 mm, and a dashed one stays 3 mm from
  that trail right across the picture. The open question above is the exception.
- The exit code is 2 for a wrong command line, and 1 if the page can't be saved. `-o` replaces an
  existing file, whole or not at all.
