# Countertop from tape measurements

Rebuilds a crooked alcove from distances to two or three fixed marks, and draws a countertop that
fits it and can be slid into place.

    stet build -o tmp/countertop
    tmp/countertop examples/shop.txt                    # prints the check table
    tmp/countertop examples/shop.txt --out tmp/shop     # also saves the drawings

| File | What it holds |
|-|-|
| check.txt | The check table, the counter's size, how to slide it in, and the gaps to fill |
| survey.svg | The marks and points, with any to remeasure in red |
| plan.svg | The dimensioned plan, with a table of corners and the filler in orange |
| template-01.svg, … | The cut edge at full size. `--paper` takes `a4` (the default), `a3`, `a1` or `letter` |

Each run first removes files with those names from the folder. Print the templates at 100%, and
check the ruler on each. Their grid is measured from the counter's front left corner, so set them
out on the slab by that as well as by their joins.

It exits with 0 if there's a counter, 1 if the survey needs more work, 2 if it can't be read, and 3
if the output couldn't be written.

## The survey
Lengths are in millimetres, with at most one decimal, and `#` starts a comment.

    mark B A=1510                 # from A to B
    mark C A=954 B=978 near       # optional: near is on the room's side of A and B, far is beyond

    1 A=457  B=1736 C=1373        # a point's number, and its distance from each mark
    2 A=1087 B=1973 C=1897
    3 A=1871 B=1043 C=1835
    4 A=1714 B=423                # two marks locate a point, and a third checks it

    tie 1 4 1842                  # optional: a spare measurement between two points above

**Every tape has to be level,** so put the marks on stands at the counter's height, and not on the
floor. Tapes from two marks on the floor agree with each other, and give a counter of the wrong
depth: 388 for an alcove of 600, in one test. Only a third mark or a tie from front to back can show
that, and only if the slope is steep enough.

Facing the alcove, put mark A on the left and B on the right, preferably in front of it. List the
points from the front left, round the walls, to the front right. Their numbers can be in any order.
A point with only two readings is taken to be behind the line from A to B, unless its line ends with
`near`. If both places that fit are behind that line, it's flagged until you say `near` or `far`.

| Setting | Default | Meaning |
|-|-|-|
| `job Till counter` | Countertop | The title on each drawing |
| `tolerance 5` | 3 | How far measurements may disagree before a point is flagged |
| `clearance 4` | 3 | The room left to the walls. It's widened where tapes cross at under 53° |
| `filler 8` | 6 | A wider gap than this needs filler |
| `front 2 11` | first and last | The points, listed above, that the front edge lines up with. Walls beyond them, such as door jambs, still limit what can slide in |
| `setback 20` | 0 | How far the front edge is behind those points |
| `slide square` | the best slant | Rules out sliding in at an angle |

Walls are taken to be straight between points, so measure every bump, at the counter's height. The
clearance is the only allowance for errors that no spare measurement shows. Tapes that cross at a
narrow angle magnify those errors, so for a close fit, set the marks well apart and clear of the front.

## What's proved, and what's tested
**Checked on every run, by a test that's proved right:** no point of the counter's outline comes
within the clearance of a located wall, in place or anywhere on its straight path in.

**Proved:**
- Every point has exactly one row in the check table, with its own number.
- A point that isn't flagged has a position, and each of its readings is within the tolerance of the
  distance to it, rounded to 0.1 mm. A tie that's further off flags both of its ends.
- No counter is made while a point is flagged.

**Only tested:** reading the survey, locating the marks and points and turning them square to the
front, that the counter is as large as it can be, the choice of slant, finding the gaps, the
report's layout and wording, the drawings, and removing an earlier run's files. Tests also slide the
counter into the true walls of made-up alcoves, and piece the saved templates together to compare
them with the plan.
