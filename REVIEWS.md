# Reviews

## 2027-01-09, after the worked example

**No bug found.**

### What I tried
- Plain keys 0 to 2999 and 500000 to 511999, measured from their SVG with my own geometry: the ruler
  test for the answer, every arrow and dashed line, and the 5 mm miss of each wrong choice. None was
  wrong, and no ride came twice within either range.
- Guided keys 0 to 2999: all sixteen cells, the guides and names, and each ruler turned by 2 degrees.
  None was wrong, and 11 numbers have no spots.
- 120 sets, with every K, starts up to the largest number, and an example in or just after the set.
  Each page is its number's own sheet or key, and the leader's list matches. The slowest took 2 s.
- Odd numbers, and repeated, misplaced or empty options. `-o` through a link, onto a folder and cut
  short by a size limit, which left the old file whole.
- Screenshots of a set and of awkward keys, and a 19-page file printed from Chromium at true size.

### For the owner to decide
1. **A random guided sheet can be refused.** `puzzle --guided` with no number exited 1 in 8 of 1,500
   runs, with "no spots were found for puzzle 155727" or the like. The ticket allows it, but the user
   never chose that number, and a random set is drawn again when it won't do.
2. **A label on a worked example can hide the place that a reading ends.** In `set 7 --example 166`,
   the ruler from B2 through its ring meets trail A at 82 mm, under a green "28". The table is right,
   but a beginner who checks that cell has to guess where the paint runs (rule 11). A reading ends
   under a label in 205 of 2,989 guided keys, and over half a paint's width inside it in 91. None
   does in the ticket's examples 1, 2 and 500, and the sheets have no labels.
3. **A guided key's label can be nearer to another arrow than to its own.** In `key 269 --guided`,
   A2's red "9" is by the tip of A3's red arrow, next to that arrow's "28". The nearer arrow has the
   same color in 13 of 2,989 keys. The table is right.
4. **The spots hint at the direction, slightly.** Take the leftmost and the rightmost spot, and guess
   that the rider went toward the one that's farther from its edge. That's right on 56% of 2,989
   guided sheets (rule 9). Four other guesses were right on 49% to 52%.
5. **Known: a plain key's arrow can touch the paint early.** It does in 29 of 15,000 keys, as README.md
   says. At worst, as in `key 2728`, the dot is on both paints and the red "51" runs within 0.1 mm of
   the other trail's middle, so a real ruler would meet that trail at once.
6. **Known: the number that a refusal names can be refused too.** `set 335 --example 335` names 336,
   which is in the set. Trying 336 names 339.

## 2027-01-09, a second review

**One bug found, and it's rare.** Places are in millimeters from the picture's top left corner.

### The bug: a trail can merge with itself, so that its loop can be followed either way round
- **Input:** `puzzle 1855`, which is also page 5 of `set 1855`. A was in front, riding right to left,
  and the bicycle is 28 mm long.
- **Right answer:** one way to follow each trail. NOTES.md says "I can follow each trail from one edge
  of the picture to the other" (rule 7), and that "left to right" has one meaning even when the ride
  loops. The sheet has me lay the ruler "the way that trail is heading".
- **What it did:** the rear trail, B, runs back along itself for 25 mm, from (87, 77) to (108, 87).
  For 15 mm of that, the two passes are within 0.3 mm, so the paint is one line that forks at each
  end. A does the same for 56 mm. Both ways through are smooth and reach the far edge, but they go
  round the 145 mm loop in opposite directions.
- **The harm:** a child who guesses right, but takes the upper fork at (108, 87), finds no 28 mm at
  the loop's bends. The ruler reads 12 and 18 at (161, 56), 14 at (161, 66) and 18 at (155, 74). So
  the right guess seems to fail, as the other three do. The key's own numbers are right.
- **How often:** in 26,638 puzzles, the rear trail overlaps itself head-on in one other (813752, for
  about 4 mm). The front trail does in 69 others, such as 2767 and 106617, for up to about 25 mm.

### What I tried
- Following the trails and the sheet's words as a child would: shallow self-crossings, bends that
  touch the picture's edge, and one reading at each bend.
- 23,638 plain and 7,882 guided keys that the first review didn't try, at random numbers of up to 19
  digits. Their answers, arrows and dashed lines were all true, by my own geometry. No label covered
  another or an arrow's tip, or left its picture. The slowest took 1.3 s, and 35 runs found no spots.
- All the text on 278 pages, as Chromium measures it: none overlaps or leaves the page. The bicycle's
  diagram is right, and a guided key reads in gray. A set and a key print at true size on A4, Letter,
  Legal and A3, also when portrait or headers are asked for.
- 436 commands against the build before `--example`, and the plain pages among them against the one
  before sets: the same bytes. The 100 puzzles among them have the first version's trails.
- `-o` to a pipe, a device, odd and long names, dangling and circular links, and from eight runs at
  once. A full or closed output exits 1, and a refusal leaves the old file alone.

### For the owner to decide
The first review's six still stand. These are new.
1. **One reading at each bend can pass the wrong direction.** The plain sheet says "Try every bend".
   In `puzzle 2514`, a level ruler at the top or bottom of each of A's five bends reads 10.1, 10.5,
   10.7, 10.9 and 11.2 mm from right to left. The answer is left to right, at 24 mm. Rule 3 holds,
   but only at places that the sheet doesn't name. Such readings agree within 2 mm in 21 of the
   puzzles 0 to 2999.
2. **A guided key's red lengths can agree.** `key 241342 --guided` says "Behind it, the lengths
   disagree", and they're a miss, 12, 11 and 12 (rule 5). The ticket lets a miss alone fail a row. A
   wrong row has a miss and three readings within 1 mm in 7 of 7,882 keys.
3. **The spots' names hint at the direction.** Guess left to right if the names sit, on average, to
   the right of their spots, and otherwise right to left. That's right on 63% of 7,882 guided pages
   (rule 9), which is more than the 56% that the first review got from the spots.
4. **Neighboring sets are nearly the same.** `set 7` and `set 8` share five of their six puzzles. The
   ticket asks for that, but nothing warns a leader who takes the next number for the next evening.
