# Reviews

## 2027-01-09, after the worked example

**No bug found.**

### What I tried
- Plain keys 0 to 2999 and 500000 to 511999, measured from their SVG with my own geometry: the ruler
  test for the answer, every arrow and dashed line, and the 5 mm miss of each wrong choice. None was
  wrong, and no ride came twice within either range.
- Guided keys 0 to 2999: all sixteen cells, the guides and names, and each ruler turned by 2 degrees.
  None was wrong, and 11 numbers have no spots.
- 120 sets, with every K, starts up to the largest number, and an example in or just after the set.
  Each page is its number's own sheet or key, and the leader's list matches. The slowest took 2 s.
- Odd numbers, and repeated, misplaced or empty options. `-o` through a link, onto a folder and cut
  short by a size limit, which left the old file whole.
- Screenshots of a set and of awkward keys, and a 19-page file printed from Chromium at true size.

### For the owner to decide
1. **A random guided sheet can be refused.** `puzzle --guided` with no number exited 1 in 8 of 1,500
   runs, with "no spots were found for puzzle 155727" or the like. The ticket allows it, but the user
   never chose that number, and a random set is drawn again when it won't do.
2. **A label on a worked example can hide the place that a reading ends.** In `set 7 --example 166`,
   the ruler from B2 through its ring meets trail A at 82 mm, under a green "28". The table is right,
   but a beginner who checks that cell has to guess where the paint runs (rule 11). A reading ends
   under a label in 205 of 2,989 guided keys, and over half a paint's width inside it in 91. None
   does in the ticket's examples 1, 2 and 500, and the sheets have no labels.
3. **A guided key's label can be nearer to another arrow than to its own.** In `key 269 --guided`,
   A2's red "9" is by the tip of A3's red arrow, next to that arrow's "28". The nearer arrow has the
   same color in 13 of 2,989 keys. The table is right.
4. **The spots hint at the direction, slightly.** Take the leftmost and the rightmost spot, and guess
   that the rider went toward the one that's farther from its edge. That's right on 56% of 2,989
   guided sheets (rule 9). Four other guesses were right on 49% to 52%.
5. **Known: a plain key's arrow can touch the paint early.** It does in 29 of 15,000 keys, as README.md
   says. At worst, as in `key 2728`, the dot is on both paints and the red "51" runs within 0.1 mm of
   the other trail's middle, so a real ruler would meet that trail at once.
6. **Known: the number that a refusal names can be refused too.** `set 335 --example 335` names 336,
   which is in the set. Trying 336 names 339.
