# Notes

## Open questions about the spec
- Should the plain sheet say what to do when two choices fit? Its bends and halfway places still leave
  a wrong one on about 1 sheet in 200. In `puzzle 9772` they read 34, 34 and 34 mm for the answer,
  and 35, 36 and 35 the other way. The sheet has just the advice that was asked for.

## Rules that must always hold
1. The trails come from one bicycle. Its rear wheel always points at its front wheel, a fixed
   distance away. Each ride has its own length.
2. The answer in the key passes the ruler test on the trails as they're printed, and no other choice
   does.
3. Each of the other three choices fails clearly, which means by 5 mm on the printed page. Whatever
   length I try, from 0 to 100 mm, the ruler somewhere ends at least that far from the trail that it
   should touch.
4. Only the shape of the trails gives the answer away. I never see where a trail starts or stops,
   and the look of the paint, the letters and the file's source tell me nothing. A sheet's words
   depend only on what I can see on it, and never on its answer.
5. The key's numbers are what my own ruler would read. They're equal in the true direction, and
   in the other they're plainly unequal or a ruler misses. What a key says about its arrows is true,
   and no label hides where a reading ends, except as README.md says.
6. A puzzle's number always gives the same puzzle, and the key that belongs to it.
7. I can follow each trail from one edge of the picture to the other, and a plain sheet tells me if a
   trail runs back along itself, within README.md's limit. The other trail never hides any of it.
   Where they overlap I see that both are there, and neither looks on top, in every picture: on
   screen, printed and in gray.
8. Measuring only at a guided sheet's spots, I get four equal lengths in exactly one row. It's the
   answer, and my table is the key's.
9. The spots, guides and table look alike whatever the answer is. Neither they nor a set's source
   give it away.
10. A set repeats no puzzle, not even as its worked example. Its answers match its sheets page for
    page, with or without an example.
11. A worked example prints on a sheet of its own at true size, so my ruler reads what its table says.

## Other rules
- A bicycle is a whole number of millimeters long on the page, from 24 to 34. The plain sheet says
  only that it's under 100.
- Lengths and misses are measured to the middle of the paint, which is 1.3 mm wide.
- Both trails cross the picture from its left edge to its right edge, once, so "left to right" has
  one meaning even when the ride loops, unless a trail runs back along itself.
- In the ruler test, any place where the ruler meets the other trail counts, and not just the first.
  A length that ends outside the picture counts against no choice, but a ruler that never meets the
  other trail still counts at the lengths that end inside. The plain sheet says the same.
- The plain key only draws lines that are easy to read, and a ride is discarded unless those lines
  alone rule out the three wrong choices.
- Its arrows keep off the other trail's paint until their last 5 mm, and a dashed one stays 3 mm from
  that trail right across the picture. Where no four arrows keep off the paint, as in key 148, the
  key keeps arrows that touch it sooner. Their numbers are true to the middle of the paint.
- A guided sheet has four spots on each trail. They're at least 15 mm apart, on one trail or on
  both, 3 mm from the middle of the other trail and 8 mm from the picture's edges.
- A reading runs from a spot to the first meeting with the other trail, to the nearest millimeter.
  It's a miss if the ruler leaves the picture or passes 100 mm first.
- Each wrong row has a miss or two readings 10 mm apart, and its four rulers alone meet rule 3.
- Turning a ruler up to 2 degrees moves its length by 3 mm at most, and never makes or removes a
  miss. A ruler keeps off the other trail's paint until its last 5 mm, and a miss does throughout.
- No reading is under 8 mm, or within 0.1 mm of a half, and none ends under a dot or a guide's mark.
- A guide has a square at its end for left to right, and a ring at the other.
- A key says "Behind it, the lengths disagree" if two of its red arrows' numbers are at least 10 mm
  apart, and otherwise "Behind it, a ruler misses". Only a guided key can need the second.
- In a guided key, a miss is a dashed arrow with no label, and a label with no room on its arrow is
  beside it. A label that makes way for a reading's end stays within 5 mm of its arrow, and nearer to
  it than to any other.
- If no spots are found for a number that I give, `--guided` or `--example` writes nothing, exits
  with 1 and names the next number that has some. That may happen to 1 number in 50 at most. A random
  guided sheet is never refused: another number is drawn.
- If the example has spots but is one of the set's own puzzles, `set N` writes nothing, exits with 1
  and names the next number that has spots and isn't in the set. A number that the set skips is
  allowed. A random set is never refused for that: another is drawn.
- A puzzle is a loop if its rear trail crosses itself. A set skips a loop that it has no room for,
  and never uses it as a guided or a plain sheet.
- The exit code is 2 for a wrong command line, and 1 if the page can't be saved. `-o` replaces an
  existing file, whole or not at all.
