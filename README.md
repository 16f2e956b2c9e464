# Countertop from tape measurements

Rebuilds a crooked alcove from distances to two or three fixed marks, and draws a countertop that
fits it and can be slid into place, whole or in pieces.

    stet build -o tmp/countertop
    tmp/countertop examples/shop.txt                    # prints the check table
    tmp/countertop examples/shop.txt --out tmp/shop     # also saves the drawings

| File | What it holds |
|-|-|
| check.txt | The check table, the counter's size, how to slide it in, and the gaps to fill |
| survey.svg | The marks and points, with any to remeasure in red |
| plan.svg | The dimensioned plan, with a table of corners for each piece, and the filler in orange |
| template-01.svg, … | The cut edges at full size, joints included. `--paper` takes `a4` (the default), `a3`, `a1` or `letter` |

Each run first removes files with those names from the folder. Print the templates at 100%, and
check the ruler on each. Each piece has its own sheets, whose grid is measured from its own front
left corner, so set them out on the slab by that as well as by their joins.

It exits with 0 if there's a counter, 1 if the survey needs more work, 2 if it can't be read, and 3
if the output couldn't be written.

## The survey
Lengths are in millimetres, up to 100 m and with at most one decimal, and `#` starts a comment.

    mark B A=1510                 # from A to B
    mark C A=954 B=978 near       # optional: near is on the room's side of A and B, far is beyond

    1 A=457  B=1736 C=1373        # a point's number, and its distance from each mark
    2 A=1087 B=1973 C=1897
    3 A=1871 B=1043 C=1835
    4 A=1714 B=423                # two marks locate a point, and a third checks it

    tie 1 4 1842                  # optional: a spare measurement between two points above

**Every tape has to be level,** so put the marks on stands at the counter's height, and not on the
floor. Tapes from two marks on the floor agree with each other, and give a counter of the wrong
depth: 388 for an alcove of 600, in one test. Only a third mark or a tie from front to back can show
that, and only if the slope is steep enough.

**Take one tie from front to back.** A tie checks the depth if the depths of its ends differ by at
least half of the deepest point's. Depths are from the line through the two front points. Without
such a tie you still get a counter, and the report and the plan say what to measure first:

    No tie checks the depth, so check that point 1 to point 5 is 823.5 before cutting.

Add what you measure as a tie, and the line goes away. This measurement checks only its two points,
so a forgotten `near` elsewhere can still pass. A long diagonal counts too, but shows less: in an
alcove of 3000 by 400, it can miss 20 mm of depth.

**Take one from side to side too,** since a wrong distance between the marks can make the counter
too wide while every reading agrees. A tie checks the width if, along the line through the front
points and to 0.1 mm, its ends are at least half as far apart as those points. Without one, the
report and the plan ask for the length between the front points:

    No tie checks the width, so check that point 1 to point 4 is 1820.2 before cutting.

This checks only those two points, so the counter can still be too wide further back.

Facing the alcove, put mark A on the left and B on the right, preferably in front of it. List the
points from the front left, round the walls, to the front right. Their numbers can be in any order.
A point is taken to be behind the line from A to B, unless its line ends with `near`. With three
readings, it's flagged if they put it more than the tolerance on the other side. With two, of which
one is from C, both places that fit can be behind that line. Then it's flagged until you add the
third reading, or say which of the two it is: `near` the room, or `far` from it.

| Setting | Default | Meaning |
|-|-|-|
| `job Till counter` | Countertop | The title on each drawing |
| `tolerance 5` | 3 | How far measurements may disagree before a point is flagged |
| `clearance 4` | 3 | The room left to the walls. It's widened where readings disagree, or tapes cross at under 53° |
| `filler 8` | 6 | A wider gap than this needs filler |
| `front 2 11` | first and last | The points, listed above, that the front edge lines up with. Walls beyond them, such as door jambs, still limit what can slide in |
| `setback 20` | 0 | How far the front edge is behind those points |
| `overhang 30` | 0 | How far it's in front of them. A survey can't have both this line and `setback` |
| `slide square` | the best slant | Rules out sliding in at an angle, for every piece |
| `joint 900` | one piece | Divides the counter square to its front edge, this far to the right of the left front point. There can be nine, in any order |
| `slab 3000 650` | any size | The greatest overall width and depth of any piece |

Walls are taken to be straight between points, so measure every bump, at the counter's height. The
clearance is the only allowance for errors that no spare measurement shows. Tapes that cross at a
narrow angle magnify those errors, so for a close fit, set the marks well apart, and back from the
front.

## Pieces
One piece has to pass through the opening, so splayed walls and jambs leave gaps beside it. With
joints, each piece slides in on its own slant, and the end pieces can reach out to the walls. Pieces
are numbered from the left, and butt together with no clearance.

**Fit them in the order that the report gives:** the two ends, and then the others from left to
right. A piece may cross a later piece's place, but not an earlier one's. So for both ends to slant
outward it takes three pieces, with a middle one that's wide enough for the second end to cross.

There's no counter if a joint isn't reached from both sides at the front edge, or if a piece is too
large for the slab. The report names the joint or the piece.

## Gaps
A gap's width is across the gap: from a spot on the wall to the nearest part of the counter that a
straight tape can reach. Counter on the far side of a wall doesn't count.

A spot from which walls hide the whole counter is always in a gap. Its width is the distance to the
counter straight through the walls, but at least 0.1 over the `filler` setting.

## An overhang
With `overhang 30`, each end and each joint runs on for 30 from the line through the front points,
square to it. The overall sizes include that strip, and so does the size that has to fit the slab.
The corner tables and the templates' grids start from the new front left corner. Depths are still
from the front points.

A measured wall beside the overhang has gaps like any other, as far as the front edge, unless it
faces the room more than it faces the counter's end. A gap that runs past a front point is one gap.

The strip doesn't count as width gained, but it has to get in too. Sliding square, it always can.
On a slant:
- If it would hit a jamb, or any other wall in front of the front points, that whole end is trimmed
  until it keeps the clearance, which can mean more filler. **Measure any wall that the overhang
  will stand beside or pass,** and name the front points with `front`.
- A piece has further to go to get past an earlier one, so beside a narrow middle piece it may slant
  less.

## Known limits
**These can give a counter that doesn't fit, with exit code 0.**
- Points that are listed out of order can put the counter through a casing. Taking left and right
  while you face the room gives a mirror image. Look at the plan for both.
- A reading that the table calls "weakly checked" can be 100 mm out and pass. So can a wrong
  reading, `near` or `far` at a point that it calls "unchecked".
- A tie checks only its own two points, so the counter can still be wrong elsewhere. A long diagonal
  counts as checking the depth, but in an alcove of 3000 by 400 it can miss an error of 20 mm. A tie
  along a door jamb counts too, though it's wholly outside the alcove.
- Sloping tapes from two marks agree with each other. In one test, marks on the floor gave a depth
  of 388 for an alcove of 600. Only a third mark or a tie from front to back can show that, and only
  if the slope is steep enough.
- The program knows only the walls that you measured. It takes them to be straight between the
  points, and the floor in front of them to be clear. So measure every bump, and any wall that the
  counter or its overhang will stand beside or pass.
- Small errors in the tapes move the points, even when every reading agrees, and the clearance is
  the only allowance for them. In a test of about 700 made-up alcoves, with errors of 0.5 mm as one
  standard deviation, one counter touched a true wall. With rougher tapes, set a larger clearance.

**These can cost you time or material.**
- Right readings can be flagged, however often you take them, until mark C is moved.
- There's no smallest piece. A joint near a wall or a casing can leave a sliver, with no warning.
- No slant is chosen to suit the slab, so `slide square` may get a counter that was refused.
- Behind a hooked wall, a gap's width can be a long sight line to a distant part of the counter,
  which is far more than the filler needs. Go by the orange shape on the drawings.
- A run removes any file in the output folder that's named like one of its own, such as your own
  template-2024.svg.
- An earlier plan and its templates may still be in the folder after a run that exits with 2 or 3,
  crashes, or has no `--out`. A survey that can't be read leaves the folder alone.

## What's proved, and what's tested
### Where the proof stops
**The fit is proved against the walls as they were located, and not against the real ones.** It
carries over to the real walls, and that's proved too, if they're straight between the points, every
point was located to within less than the clearance, and each piece follows its planned path. No
proof can say that those are so, as the known limits show.

**The proofs are about the counter as it was worked out. That it's printed and drawn rightly is only
tested.** That goes for the sizes, the order, which way to slide each piece and where it ends up, the
corner tables, and the lines, grids and headings on the drawings.

### Checked on every run
If one of these checks fails, the program stops, and gives no counter.
- No point of any piece's outline, overhang included, comes within the clearance of a located wall,
  in place or anywhere on its straight path in. The check is proved never to pass one that does.
- In the order given, no piece overlaps an earlier one, in place or on its way in. That check is
  proved never to pass one that does. Pieces may touch, so this allows nothing for errors in cutting.
- The pieces meet at each of the survey's joints: both run back along it from the front edge. If
  not, the report names the joint. How far back they meet, and that a joint is refused only when it
  can't be reached, are only tested.
- Before any overhang is added, each piece's front corners are level with the front points, or the
  setback behind them, and no corner is further forward.
- Trimming finds "no room" only if the check against the walls also refuses a 50 mm square block,
  with three times the clearance and 2 mm to spare. The block is tried every 50 mm across the
  opening, on the same slant and with the same overhang. That the check's refusals are right is only
  tested.

### Proved
These start from the survey as it was read, and say nothing of a run that crashes.
- **The check table.** Every point has exactly one row, with its own number and its place. The row
  says REMEASURE just if the point is flagged.
- **Flags.** A point is flagged just if it couldn't be located, or a reading or a tie at it differs
  by more than the tolerance from the distance to where its tapes put it, rounded to 0.1 mm. "Off
  by" is the largest such difference. A tie counts only if both of its ends were located. A point
  with three readings is flagged if they put it more than the tolerance on the other side of A and B
  from its `near` or `far`, and no word counts as `far`. Where the tapes put a point, which other
  points can't be located, and when the table leaves "off by" blank, are only tested.
- **The alcove.** The counter is fitted to the table's points, with the same numbers, in the same
  order, and the same distances apart to within 0.2 mm. They aren't mirrored, and the front and the
  setback are the survey's.
- **The clearance and the slide.** The clearance is at least the survey's, and at least every "off
  by". It reaches 0.5 mm beyond any other place that was found for a point, by
  another pair of its tapes. Every slide is square if the survey says so.
- **The overhang.** Both front corners of every piece are exactly the survey's overhang in front of
  the front points, and no corner is further out. Each end and joint runs out to them square. Adding
  the strip makes a piece no wider, and an overhang of 0 adds nothing. That the counter is otherwise
  the one you'd get with no overhang isn't proved: its slants, order and width can differ.
- **The slab.** Each piece of a counter fits the slab. A piece that's refused is too large, and is
  the leftmost that is.
- **The depth.** Every counter has either a tie whose ends differ by at least half the alcove's
  depth, or a note for the report and the plan that asks for such a measurement. That starts at a
  front point, and its length comes from the check table. This doesn't prove that the depth is right:
  a long diagonal counts, and so does a tie along a jamb, wholly in front of the alcove. Which points
  the note picks, its words, and that it goes once you add the tie, are only tested.
- **The width.** Every counter has either a tie whose ends are at least half as far apart as the
  front points, along the front, or a note for the report and the plan that asks for the length
  between the front points, as the check table places them. This doesn't prove that the width is
  right: a tie over one half says nothing of the other. The note's words, where it stands, and that
  it goes once you add the tie, are only tested.
- **Nothing to cut from while a point is flagged.** Then there's no counter, the exit code isn't 0,
  and only check.txt and survey.svg are saved. A run saves nothing until it has removed every file
  that a run could have left in that folder. **An earlier plan and templates may still be there**
  after a run that exits with 2 or 3, crashes, or has no `--out`.
- **The templates.** Every spot on every edge of a piece, but for its front, is at least 19 mm
  inside the picture on one of that piece's sheets. Each picture fits on the paper and is placed
  there at full size, and a run with `--out` that exits with 0 has saved every sheet. That each sheet
  gets a file name of its own is only tested.
- **The gaps.** The program measures from spots along the walls to the counter. Each spot that it
  finds hidden, or further away than the filler setting, is in a gap that has a line in the report
  and is at least that wide. That leaves out walls that are beyond the front points or in front of
  the counter, except where it finds them beside an overhang. Which walls those are, that the spots
  are close enough together, what a tape can reach from them, and each gap's length and orange
  shape, are only tested.

### Only tested
Besides those named above:
- Reading the survey, placing the marks, and how loosely they fix each point.
- Refusing walls that cross or run backward.
- That the counter lies inside the alcove and is as large as its slants allow, and the choice of
  those slants and of the order.
- That an overhang gives a straight edge no extra corner, and trims an end only if it has to.
- Putting the rows and lines together into the report, the plan and the map.
- That files with other names are left alone.

Tests also cut a run short at each file operation, run two at once, and piece the saved templates
together to compare them with the plan and with the true walls. Nothing has been printed on paper,
so check each sheet's ruler.
