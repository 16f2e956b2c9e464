# Countertop from tape measurements

This command is for a shop fitting crew who have to cut a countertop for an alcove whose walls are
neither straight nor square. You measure from two or three fixed marks to numbered points along the
walls, and write the lengths in a text file, which is called the survey. The command checks the
measurements against each other, and works out a counter that fits and can be slid in from the
front, whole or in pieces. It draws a plan and full-size templates, and shows where filler is
needed.

## Running it
These commands build the program, write a survey of an alcove that's about 1800 by 600 mm, and run
the program on it. Run them from this folder.

```sh
stet build -o tmp/countertop
cat > tmp/survey.txt <<'END'
mark B A=1500                # from mark A to mark B
mark C A=960 B=960 near      # optional: near is on the room's side of A and B, far is beyond

1 A=492  B=1759 C=1416       # a point's number, and its distance from each mark
2 A=1081 B=2015 C=1920
3 A=1280 B=1338 C=1673
4 A=1903 B=1050 C=1848
5 A=1662 B=461               # two marks locate a point, and a third checks it

tie 1 5 1800                 # optional: a spare measurement between two points above
END
tmp/countertop tmp/survey.txt --out tmp/drawings
```

The last command prints this report, which begins with the check table:

```text
Countertop
Lengths are in mm, and the tolerance is 3.0.
x runs from mark A toward mark B, and y runs into the alcove.

Point       A       B       C       x       y  Off by  Verdict
    1   492.0  1759.0  1416.0  -200.7   449.2     1.0  ok, but B is weakly checked
    2  1081.0  2015.0  1920.0  -213.9  1059.6     2.3  ok, but B is weakly checked
    3  1280.0  1338.0  1673.0   699.4  1072.0     1.7  ok
    4  1903.0  1050.0  1848.0  1589.6  1046.2     1.6  ok
    5  1662.0   461.0       -  1599.9   450.0     0.6  ok, but checked only along its tie

Counter: 1803.5 wide and 618.6 deep overall.
It keeps 3.6 clear of the walls, in place and on the way in.
Slide it in 1.0° to the left of square, which is 17 sideways in each 1000.
Its front left corner ends up 3.7 to the right of point 1, and 0.0 behind it.
Cut it only if every tape was level, with the marks at the counter's height.
No tie checks the depth, so check that point 5 to point 3 is 1094.4 before cutting.
The clearance is over 3.0, as the measurements to point 2 disagree.
Gaps over 6.0, which need filler:
  F1, between points 1 and 3: up to 7.3 wide, along 45.0 of wall
```

examples/shop.txt is a longer survey, with a pipe casing. With `--out`, a run replaces these files
in the folder that you name. Without it, nothing is saved.

| File | What it holds |
|-|-|
| check.txt | The report |
| survey.svg | The marks and points, with any to remeasure in red |
| plan.svg | The dimensioned plan, with the report's notes, a table of corners for each piece, and the filler in orange |
| template-01.svg, … | The cut edges at full size, joints included. `--paper` takes `a4` (the default), `a3`, `a1` or `letter` |

Print the templates at 100%, and check the ruler on each. Each piece has its own sheets, whose grid
is measured from its own front left corner, so set them out on the slab by that as well as by their
joins.

A point is flagged REMEASURE if its measurements disagree, or don't say where it is. Then there's no
counter, and only check.txt and survey.svg are saved. A point that's only "unchecked" doesn't stop
the counter.

The command exits with 0 if there's a counter, 1 if the survey needs more work, 2 if it can't be
read, and 3 if the output couldn't be written.

## Taking the survey
Lengths are in millimetres, up to 100 m and with at most one decimal, and `#` starts a comment.

**Set out the marks.** As you face the alcove, put mark A on the left and B on the right. Every tape
has to be level, so put the marks on stands at the counter's height, and not on the floor. Tapes
that cross at a narrow angle magnify any error, so set the marks well apart, and back from the
front.

**Measure each point from at least two marks.** List the points from the front left, round the
walls, to the front right. Their numbers can be in any order.

A point is taken to be behind the line from A to B, unless its line ends with `near`. With three
readings, it's flagged if they put it more than the tolerance on the other side. With two, of which
one is from C, both places that fit can be behind that line. Then it's flagged until you add the
third reading, or say which of the two it is: `near` the room, or `far` from it.

**Take one tie from front to back, and one from side to side,** since readings can all agree on an
alcove of the wrong size. A tie checks the depth if the depths of its ends differ by at least half
of the deepest point's, where depths are from the line through the two front points. It checks the
width if, along that line and to 0.1 mm, its ends are at least half as far apart as the front
points.

Without those ties you still get a counter, and the report and the plan say what to measure before
you cut, as in the example. For the width, that's the length between the front points. Add what you
measure as a tie, and the line goes away.

A survey can also have these lines:

| Setting | Default | Meaning |
|-|-|-|
| `job Till counter` | Countertop | The title on each drawing |
| `tolerance 5` | 3 | How far measurements may disagree before a point is flagged |
| `clearance 4` | 3 | The room left to the walls. Even if you set it, it's widened where readings disagree or tapes cross at under 53°, which can mean more filler |
| `filler 8` | 6 | A wider gap than this needs filler |
| `front 2 11` | first and last | The points, listed above, that the front edge lines up with. Walls beyond them, such as door jambs, still limit what can slide in |
| `setback 20` | 0 | How far the front edge is behind those points |
| `overhang 30` | 0 | How far it's in front of them. A survey can't have both this line and `setback` |
| `slide square` | the best slant | Rules out sliding in at an angle, for every piece |
| `joint 900` | one piece | Divides the counter square to its front edge, this far to the right of the left front point. There can be nine, in any order |
| `slab 3000 650` | any size | The greatest overall width and depth of any piece |

## Pieces
One piece has to pass through the opening, so splayed walls and jambs leave gaps beside it. With
joints, each piece slides in on its own slant, and the end pieces can reach out to the walls. Pieces
are numbered from the left, and butt together with no clearance.

**Fit them in the order that the report gives:** the two ends, and then the others from left to
right. A piece may cross a later piece's place, but not an earlier one's. So for both ends to slant
outward it takes three pieces, with a middle one that's wide enough for the second end to cross.

There's no counter if a joint isn't reached from both sides at the front edge, or if a piece is too
large for the slab. The report names the joint or the piece.

## Gaps
A gap's width is across the gap: from a spot on the wall to the nearest part of the counter that a
straight tape can reach. Counter on the far side of a wall doesn't count.

A spot from which walls hide the whole counter is always in a gap. Its width is the distance to the
counter straight through the walls, but at least 0.1 over the `filler` setting.

## An overhang
With `overhang 30`, each end and each joint runs on for 30 from the line through the front points,
square to it. The overall sizes include the overhang, and so does the size that has to fit the slab.
The corner tables and the templates' grids start from the new front left corner. Depths are still
from the front points.

A measured wall beside the overhang has gaps like any other, as far as the front edge, unless it
faces the room more than it faces the counter's end.

The overhang has to get in too. If a piece slides in square, it always can. On a slant, two things
can change.
- If it would hit a jamb, or any other wall in front of the front points, that whole end is trimmed
  until it keeps the clearance, which can mean more filler. **Measure any wall that the overhang
  will stand beside or pass,** and name the front points with `front`.
- A piece has further to go to get past an earlier one, so beside a narrow middle piece it may slant
  less.

## Known limits
**These can give a counter that doesn't fit, with exit code 0.**
- Points that are listed out of order can put the counter through a casing. Taking left and right
  while you face the room gives a mirror image. Look at the plan for both.
- A reading that the table calls "weakly checked" can be 100 mm out and pass. So can a wrong
  reading, `near` or `far` at a point that it calls "unchecked".
- A tie checks only its own two points, so the counter can still be wrong elsewhere. A long diagonal
  counts as checking the depth, but in an alcove of 3000 by 400 it can miss an error of 20 mm. A tie
  along a door jamb counts too, though it's wholly outside the alcove.
- Sloping tapes from two marks agree with each other. In one test, marks on the floor gave a depth
  of 388 for an alcove of 600. Only a third mark or a tie from front to back can show that, and only
  if the slope is steep enough.
- The program knows only the walls that you measured. It takes them to be straight between the
  points, and the floor in front of them to be clear. So measure every bump, and any wall that the
  counter or its overhang will stand beside or pass.
- Small errors in the tapes move the points, even when every reading agrees, and the clearance is
  the only allowance for them. In a test of about 700 made-up alcoves, with errors of 0.5 mm as one
  standard deviation, one counter touched a true wall. With rougher tapes, set a larger clearance.

**These can cost you time or material.**
- Right readings can be flagged, however often you take them, until mark C is moved.
- There's no smallest piece or counter. A joint near a wall or a casing can leave a sliver, and
  nothing warns of it.
- No slant is chosen to suit the slab, so `slide square` may get a counter that was refused.
- Behind a hooked wall, a gap's width can be a long sight line to a distant part of the counter,
  which is far more than the filler needs. Go by the orange shape on the drawings.
- Walls that are hidden from the counter are slow to measure. About 100 m of them can take 13 s.
- A run removes any file in the output folder that's named like one of its own, such as your own
  template-2024.svg.
- An earlier plan and its templates may still be in the folder after a run that exits with 2 or 3,
  crashes, or has no `--out`. A survey that can't be read leaves the folder alone.

## What's proved, and what's tested
The proofs start from the survey as it was read, and are about the walls as they were located. They
carry over to the real walls if those are straight between the points, each point was located to
within less than the clearance, and each piece follows its planned path. Nothing can prove that
those are so, and the proofs say nothing of a run that crashes.

**These are checked on every run.** Each check is proved never to pass a counter that breaks it.
- Every piece's edges keep the clearance from every wall, in place and on the way in.
- In the order given, no piece overlaps an earlier one, in place or on its way in.
- The pieces meet at the front of every joint, and each fits the slab.

**These are proved.**
- Every point has exactly one row in the check table, with its own number.
- A point is flagged just if it couldn't be located, or a reading or a tie to another located point
  is off by more than the tolerance. With three readings, it never passes more than the tolerance in
  front of A and B unless it says `near`. Locating the points is only tested.
- While a point is flagged, there's no counter, and no plan or template is saved. A run saves
  nothing until it has removed an earlier run's files from that folder.
- The counter is fitted to the table's points, which stay the same distances apart to within 0.2 mm.
  It has the survey's front, setback, overhang and joints, and at least the survey's clearance.
- The depth and the width each have a tie that checks them, or a note that says what to measure.
  That doesn't prove that either is right.
- The areas that a piece's sheets show cover all of its edges but the front, and each fits on the
  paper at full size.
- Each spot of wall beside the counter that's measured as hidden, or as further away than `filler`,
  is in a listed gap that's at least that wide. Picking and measuring the spots is only tested.

**Take everything else as only tested.** That includes reading the survey, refusing walls that
cross, choosing the slants and the order, and making the counter lie inside the alcove and as large
as it can be. It also includes each gap's length and orange shape, and **putting the rows, notes,
sizes and lines into the report and the drawings.** Nothing has been printed on paper, so check each
sheet's ruler.

## Working on the code
`stet prove --thorough` checks the proofs, and `stet test --thorough --scripts` runs all the tests.
src/job.stet takes a survey through each stage, so start reading there. Each module's tests are
beside it, and those that run the whole command are in src/end_to_end and test. NOTES.md has the
rules that must always hold, and the finer ones that this page leaves out.
