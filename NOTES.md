# Notes

## Rules that must always hold
Tests cite these by number. README.md gives the known limits of rules 3, 4 and 6.

1. The trails come from one bicycle. Its rear wheel always points at its front wheel, a fixed
   distance away. Each ride has its own length.
2. The answer in the key passes the ruler test on the trails as they're printed, and each of the
   other three choices fails it clearly. Whatever length I try, from 0 to 100 mm, the ruler somewhere
   ends at least 5 mm from the trail that it should touch.
3. Only the shape of the trails gives the answer away. I never see where a trail starts or stops. The
   paint, the letters, the spots, the guides and the table look alike whatever the answer is, and the
   source of a sheet or a set tells me nothing. A sheet's words depend only on what I can see on it.
4. A key's numbers are what my own ruler would read. That goes for a worked example too, which prints
   on a sheet of its own at true size. The numbers are equal in the true direction, and in the other
   they're plainly unequal or a ruler misses. What a key says about its arrows is true, and no label
   hides where a reading ends.
5. A puzzle's number always gives the same puzzle, and the key that belongs to it.
6. I can follow each trail from one edge of the picture to the other, and a plain sheet tells me if a
   trail runs back along itself. The other trail never hides any of it. Where they overlap I see that
   both are there, and neither looks on top, in every picture: on screen, printed and in gray.
7. Measuring only at a guided sheet's spots, I get four equal lengths in exactly one row. It's the
   answer, and my table is the key's.
8. A set repeats no puzzle, not even as its worked example. Its answers match its sheets page for
   page, with or without an example.

## Other rules
The trails and the ruler test:
- A bicycle is a whole number of millimeters long on the page, from 24 to 34. The plain sheet says
  only that it's under 100.
- Lengths and misses are measured to the middle of the paint, which is 1.3 mm wide.
- In gray, trail A is dark, B is light and their mix is halfway. Elsewhere a trail has one even color,
  also where it crosses itself. A key's arrows, dots and labels lie over the paint.
- Both trails cross the picture from its left edge to its right edge, once, so "left to right" has
  one meaning even when the ride loops, unless a trail runs back along itself.
- In the ruler test, any place where the ruler meets the other trail counts, and not just the first.
  A length that ends outside the picture counts against no choice, but a ruler that never meets the
  other trail still counts at the lengths that end inside. The plain sheet says the same.

Guided sheets:
- The spots are at least 15 mm apart, on one trail or on both, 3 mm from the middle of the other
  trail and 8 mm from the picture's edges.
- A reading runs from a spot to the first meeting with the other trail, to the nearest millimeter.
  It's a miss if the ruler leaves the picture or passes 100 mm first.
- A guide has a square at its end for left to right, and a ring at the other.
- Turning a ruler up to 2 degrees moves its length by 3 mm at most, and never makes or removes a miss.
- No reading is under 8 mm, or within 0.1 mm of a half, and none ends under a dot or a guide's mark.

Rulers and arrows:
- A guided sheet's ruler or a key's arrow keeps off the other trail's paint until its last 5 mm, except
  in a plain key where no four arrows do. A miss keeps off it throughout, and a plain key's dashed
  arrow stays 3 mm from that trail right across the picture.
- In a guided key, a miss is a dashed arrow with no label, and a label with no room on its arrow is
  beside it. A label that makes way for a reading's end stays within 5 mm of its arrow, and nearer to
  it than to any other.

Sets and refusals:
- A puzzle is a loop if its rear trail crosses itself. A set skips a loop that it has no room for,
  and never uses it as a guided or a plain sheet. A number that a set skips may be its example.
- At most 1 number in 50 may have no spots. Its refusal names the next number that has some. If an
  example has spots but is in the set, the refusal names the next number that has spots and isn't.
- The exit code is 2 for a wrong command line, and 1 for a refusal or a page that can't be saved.
  `-o` replaces an existing file, whole or not at all.
