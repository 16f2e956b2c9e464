# Reviews

## 2027-01-07, at 0c5f344
Two bugs, both in choosing how pieces go in. Neither makes a piece hit a wall or another piece.

### What was tried
- 44,000 made-up alcoves with jambs, casings, partitions, joints, setbacks and overhangs. Each
  counter was read back from the saved files. None hit a true wall, in place or on its way in, no
  sheet missed an edge, and no sampled spot in a gap lacked its orange.
- 60,000 surveys, comparing each that had an overhang with the same survey without it. None crashed.
- 40,000 surveys from three marks with one measurement wrong by 5 to 100 mm. A counter that slid in
  square came out too large only where the table said "weakly checked".
- Settings at their limits, odd job names, CRLF, a survey that's cut short or piped in, the report
  as a survey, links in and to the output folder, six runs at once, and a full standard output.
- 3,000 points with nine joints and a 100 m overhang, which took 6 s. A plan and a sheet in a browser.

### Bug 1: a deep recess at one end stops the piece at the other end from slanting
    mark B A=3300
    1 A=1523.2 B=3041.4
    2 A=2056.8 B=3457.2
    3 A=2900 B=2332.4
    4 A=3996.2 B=3605.6
    5 A=4161.7 B=3517.1
    6 A=2778.5 B=1664.3
    joint 700

The alcove is 1800 by 600, and its left wall splays out by 120. Its rightmost 300 is 2000 deep.

**Right:** piece 1 slides in at 200 in 1000 to the left, is about 816 wide, and nothing needs filler.
README.md says that the default is "the best slant", and that "the end pieces can reach out to the
walls". That slant gains about 18 mm by NOTES.md's measure, where 1 mm is enough, and none of its
reasons to refuse a slant applies. The program gives just that answer if the recess, which is 800 mm
from piece 1, is 1800 deep: `4 A=3827.5 B=3417.6` and `5 A=4000 B=3324.2`.

**Got:** exit 0, with piece 1 sliding square, 696.8 wide, and
`F1, between points 1 and 3: up to 123.2 wide, along 714.8 of wall`. The same happens with a second
joint at 1400, and to a shelf 300 deep with a recess of 1000.

### Bug 2: an overhang beside a jamb changes the order and both slants
    mark B A=1800
    1 A=1000 B=2059.1
    2 A=1604.9 B=2503.1
    3 A=2483.9 B=1603.1
    4 A=2059.1 B=1000
    5 A=2003.6 B=910.1
    front 1 4
    joint 900
    overhang 30

Both walls splay, and the right one carries on for 90 in front of point 4.

**Right:** as without the last line, piece 2 goes in first, at 167 in 1000 to the right, and then
piece 1 goes in square. Piece 2's end loses about 5 mm to clear the jamb. The ticket says "Slants and
the order are chosen as today", and NOTES.md that the slant is chosen before that trim, "and given
up only if nothing would be left". Its other exception, for getting past an earlier piece's
overhang, doesn't apply, since the second piece slides square in either order.

**Got:** exit 0, with piece 1 first, at 209 to the left, and piece 2 square. The large gap moves from
the left wall to the right one. The counter, which was to get "deeper, and no wider", goes from
1892.5 wide to 1902.3, and piece 1 from 896.6 to 1020.7. So with `slab 1000 650`, which the right
pieces fit, there's no counter.

### For the owner to decide
README.md or NOTES.md names each of these gaps, and each could cost a slab or a night. Here, "the
plain survey" is an alcove of 1800 by 600:

    mark B A=1800
    1 A=600 B=1897.4
    2 A=1200 B=2163.3
    3 A=2163.3 B=1200
    4 A=1897.4 B=600
    tie 1 2 600

A wrong counter, with exit 0:
1. **Nothing asks for the width to be checked.** With `mark B A=1780` in the plain survey, the tie
   agrees, and the counter is 1814.2 wide. Only the table says that points 3 and 4 are unchecked.
2. **A weakly checked reading can be far out.** With `mark B A=2400` and
   `mark C A=1081.7 B=1615.5 far`, a back corner of `A=2884.4 B=1700 C=1802.8`, whose B should be
   1600, is "off by 1.5". The counter is 695.2 deep in an alcove of 600, and the plan doesn't say
   that anything is weakly checked.
3. **A tie along a jamb counts as checking the depth,** though no part of it is in the alcove. With a
   tie along a jamb of 320, and a back corner's reading 30 too long, the counter is 626.4 deep in an
   alcove of 600, and no measurement is asked for.
4. **So does a long diagonal.** In an alcove of 3000 by 400, with the marks 1500 in front and 550 too
   low, a right diagonal agrees, and the counter is 377.3 deep.
5. **A forgotten `near` gets past the depth tie.** In an alcove of 1000 by 600, with the marks 200
   inside it, leaving `near` off the right front point skews the front edge by 400.
6. **An overhang can hit a wall that wasn't measured.** If both walls lean at 200 in 1000 and carry on
   past the front points, `overhang 30` puts a corner about 2 mm into one. README.md warns of it, but
   the report and the plan don't.

Others:

7. **An unreadable survey leaves the old plan and templates.** Add `overhang 30` to a survey that has
   `setback 0`, and the run exits with 2, leaving a full set of sheets with no overhang.
8. **A file of the user's own named template-2024.svg is removed** from the output folder, unasked.
9. **There's no smallest piece, or part of one.** A joint 5 mm short of a pipe casing leaves a finger
   1.6 wide and 150 long, and `joint 3.1` in the plain survey leaves a piece 0.1 wide, with no warning.
10. **No slant is chosen to suit the slab.** An alcove of 1800 by 600 that leans by 120 is refused
    with `slab 1850 650`. With `slide square` it gets a counter, but the report doesn't say so.
11. **No filler is shown beside an overhang.** With `overhang 100` and a jamb 43 from its end, the
    report says "No gap is over 6.0, so none needs filler."

## 2027-01-08, at d46b71d
Two more bugs: one in the size of gaps, and a harmless one. The code hasn't changed since the review
above, so its findings stand, and the numbers run on from it.

### What was tried
- 150,000 surveys of odd shapes, 60,000 of which gave a counter: curved bays, stars, combs, walls
  that touch or double back, and joints and setbacks at their edges. None crashed.
- 16,000 alcoves with fins, nibs and partitions, each compared with its mirror image, with more
  points along its walls, and with `slide square`. The first two gave the same area, to within 4 mm
  of width, and sliding square never gained over 1 mm. Looking for orange from the counter's edges,
  and not from the walls, found some missing in 31, all with `filler 10` or `filler 20`. The eight
  that were looked at have a thin partition, as in bug 3.
- 40,000 surveys with right readings, to 0.1 or 1 mm, from any two or three marks placed anywhere.
  In the 13,500 that gave a counter, every point was within the clearance of its true place, and
  adding the tie that was asked for removed its line.
- Templates printed to PDF by Chromium, on all four papers, both ways round. Each was one page of the
  right size, and at full size to within 0.05%.
- Runs that were killed or couldn't finish a file, file names that aren't UTF-8, and odd `--out`
  paths. None left a plan without its sheets, or beside a flagged point.
- 1,000 points on rough, leaning walls, with nine joints and an overhang, which took 0.4 s.

### Bug 3: a gap beside a partition is given as too narrow, or isn't shown at all
    mark B A=1800
    1 A=600 B=1897.4
    2 A=1206 B=2064.6
    3 A=1500 B=1500
    4 A=1140.2 B=1140.2
    5 A=1154.4 B=1126
    6 A=1510.9 B=1489.3
    7 A=2264.2 B=1206
    8 A=1897.4 B=600

The alcove is 1800 by 600, and leans 120 to the right. Points 3 to 6 are a panel 18 thick, which
stands 500 out from the back wall. The counter slants in, and leaves a wedge to the panel's right.

**Right:** F1 is about 101 wide. By the plan's own table, c6 is 102.6 to the right of point 6, with
nothing between them. With a partition 150 thick, the program gives the same wedge as 101.2. The
counter on the panel's other side is nearer to point 6, but it isn't an edge of this gap.

**Got:** exit 0, `F1, between points 5 and 7: up to 61.9 wide`, and `F1: 61.9` on the plan. Filler
that's brought to suit is 39 too narrow. With a panel 2 thick, the length is wrong too: "up to 53.9
wide, along 97.9 of wall", for 581.9.

A gap can also go missing. Here the panel is 6 thick, and the alcove leans 30:

    mark B A=1800
    1 A=600 B=1897.4
    2 A=1200.4 B=2138.4
    3 A=1500 B=1500
    4 A=1140.2 B=1140.2
    5 A=1144.9 B=1135.4
    6 A=1503.6 B=1496.4
    7 A=2188.4 B=1200.4
    8 A=1897.4 B=600
    filler 20

**Right:** a gap about 27 wide, from point 6 to c7, is listed and drawn. Rule 6 in NOTES.md is "Every
gap that needs filler is shown". With a partition 150 thick, the program lists it as 27.2.

**Got:** exit 0, "No gap is over 20.0, so none needs filler", and no orange on the plan or any sheet.

### Bug 4: a kink of under 0.1 mm keeps its corner
Run the last survey with `--out`.

**Right:** one edge of 12.3 across the panel's end. NOTES.md says "Kinks of up to 0.2 mm are smoothed
out of the edge".

**Got:** edges of 6.0 and 6.3, with c5 at 899.6, 96.8, between c4 at 893.6, 96.9 and c6 at 905.9,
96.8. The counter still fits, so this only costs the crew a corner to set out.

### For the owner to decide
A wrong counter, with exit 0:

12. **Two lines in the wrong order can put the counter through a casing.** The walls that they make
    needn't cross. Here a casing is 200 wide and 150 deep, and point 6 is listed before point 5.
    Every row says "ok", and the counter has a spike that runs 145 into the casing. The drawings
    show the shape, but nothing warns of it.

        mark B A=1800
        mark C A=1081.7 B=1081.7 near
        1 A=600 B=1897.4 C=1500
        2 A=1200 B=2163.3 C=2012.5
        3 A=1442.2 B=1562 C=1802.8
        4 A=1320 B=1450 C=1653
        6 A=1562 B=1442.2 C=1802.8
        5 A=1450 B=1320 C=1653
        7 A=2163.3 B=1200 C=2012.5
        8 A=1897.4 B=600 C=1500
        tie 1 2 600
        tie 1 8 1800

13. **A crew that takes left and right while facing the room gets a mirror image.** That swaps A and
    B, and also lists the points backward, which hides what NOTES.md calls "the only sign". With
    three marks and a tie, every row said "ok", and the notch for a casing on the left was on the
    right. No measurement can show this, and neither the report nor the plan asks for a look.
14. **The measurement that's asked for can itself be a long diagonal,** as in 4. Take an alcove of
    3000 by 400 whose back wall bows out by 5 in the middle, with the marks 1500 in front and 400 too
    low. The report asks for the front corner to that middle point. It agrees, the line goes away,
    and the counter is 391.0 deep for 401.9, with no filler shown.

Others:

15. **Right readings can be flagged, however often they're taken.** Those below are the plain
    survey's, rounded to 1 mm. Point 1 is "off by 4.4", and nothing suggests moving mark C. About 1
    in 70 of the made-up surveys in whole millimetres had such a flag.

        mark B A=1800
        mark C A=335 B=1507 near
        1 A=600 B=1897 C=808
        2 A=1200 B=2163 C=1383
        3 A=2163 B=1200 C=2018
        4 A=1897 B=600 C=1677
