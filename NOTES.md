# Notes

## Rules that must always hold
1. Fitted in the order given, no piece of the counter ever overlaps a wall or another piece, in
   place or on its straight path in.
2. A point whose measurements disagree beyond tolerance is flagged for remeasuring.
3. Every measured point keeps its number and appears exactly once in the check table.
4. I'm never given a plan or a template to cut from while a point is flagged, not even one left
   over from an earlier run.
5. The templates are full size, and together show every edge of every piece that I have to cut.
6. Every gap that needs filler is shown at its full width and length, beside a partition or an
   overhang too.
7. A point with three readings never passes more than the tolerance in front of A and B unless I
   wrote `near`.
8. Whenever I get a counter, its depth and its width have each been checked by a tie, or the report
   and the plan tell me what to measure. If that measurement agrees and I add it as a tie, the line
   goes away. If it's over 100 m, a shorter tie over half of the depth or width has to stand in.
9. Whenever I get a counter, its pieces meet at every joint, and each fits my slab.
10. Whenever I get a counter with an overhang, its front edge is one straight line across all of its
    pieces, exactly that far in front of the front points.

## Other rules
### Locating the points
- A repeated point number makes the survey unreadable.
- A point is placed by the two tapes that cross most squarely. A reading of 0 puts it on that mark.
- Two tapes have to cross at 20° or more to place a point or to predict a third reading. A point
  with no such pair is flagged, and a reading that can't be predicted is "weakly checked".
- If mark C's tapes from A and B don't meet, or cross at under 20°, every point is flagged.
- "Off by" is the most that any reading differs from what another two predict, or that a tie is off.
  Exactly the tolerance passes.
- A point with two readings, one of them from C, is flagged if a small error could change which of
  its two places is meant. That's the tolerance, or 3 mm if more, over the sine of the crossing.
  `near` doesn't settle it if both places are in front of A and B.
- A point with three readings and no word is treated as if it said `far`. Only the reason for its
  flag differs.
- A tie to a point that couldn't be located checks nothing. That point's x and y are a guess.

### Checking the depth and the width
- A point's depth is to 0.1 mm, and ignores the setback and the overhang. It's negative in front of
  the front points.
- One diagonal can check both the depth and the width, and a tie beyond the front points counts too.
- The depth measurement that's asked for runs to the deepest point from the left front point to the
  right one, or the first listed of equals. It starts at the nearer front point, or the left of
  equals. Its length is between their places in the check table.

### Trimming the counter
- Walls that cross, or that run from right to left, give no counter. Walls that only touch, or cross
  exactly at a point, are accepted.
- The clearance is multiplied by 0.8 over the sine of the narrowest crossing that places a point, if
  that's under 0.8. Where one of the tapes is from mark C, the sine is first multiplied by C's own.
- The clearance is at least the largest "off by" of any point, and 0.5 mm more than the distance
  from a point to where any other pair of its tapes puts it. The report gives the one used.
  At corners and along diagonal walls, the gap is somewhat wider than the clearance.
- If a wall reaches the front edge and divides the alcove, the counter takes the largest part, and
  the rest is shown as a gap. The joints divide that part, so the pieces can't meet at a joint in a
  smaller one.
- A piece is all in one part, and reaches the front edge. Space between its joints that's cut off
  from that part is a gap.
- Kinks of up to 0.2 mm are smoothed out of the edge, before it's divided at the joints. A tiny kink
  can still keep its corner.
- An overhang is added only to a counter that has room, and whose pieces meet, behind the line
  through the front points. An end that's out of square at all, even by 0.1 mm, keeps its corner on
  that line.
- Only one reason is given for no counter. Those for a whole counter come first, then the leftmost
  joint that isn't reached from both sides at the front edge, then the leftmost piece that's too
  large for the slab. A piece is never turned to fit the slab.

### The slants and the order
- A slide slants by at most 600 in 1000, and only if that gains about 1 mm of width or more. It also
  has to gain a tenth of the wedge that it sweeps over the piece's depth, so no slant is taken just
  to follow a wall that's under about a third as deep.
- The left end goes in first, unless leading with the right gains about 1 mm of width or more.
- Width gained is the area gained, without any overhang, over the alcove's depth where the piece
  stands, sliding square. For the order, that's the right end piece. A recess counts only up to
  twice the piece's mean depth.
- A piece never takes a slant that would leave it over 1 mm shorter along a joint than sliding
  square would. That length is the unbroken stretch from the front edge. No slant is chosen to reach
  a joint that sliding square would miss.
- A later piece has to get past an earlier one's overhang too. That can mean a different slant, or
  the other end leading, than with no overhang.
- Where an overhang would hit a wall, the slants and the order are chosen before that end is
  trimmed. A slant is given up only if nothing would be left, or a joint would be too short.

### Gaps
- Gaps are measured every millimetre along the wall. One that runs past a joint or a front point is
  still one gap.
- There's no shortest gap. A corner that's just over the filler setting is listed, even along 0.0 mm
  of wall.
- A gap that's open to the front is drawn straight across to the counter's end, from where its wall
  ends, turns to face the room or passes the front edge.
- A wall beside an overhang has a gap however far away it is, and at exactly 45°. Beyond the front
  points, only the part of a wall that's level with the overhang has one.

### The drawings
- A run takes any template-N.svg in the folder for an old sheet if N has two digits or more and
  isn't 0.
- With joints, each arrow on the plan is labelled with its piece, in place of "slides in".
- Each piece's corners are named from c1, and the plan's tables are in the order of going in.
- A template has a black line only round its own piece, and joins only to that piece's sheets.
- If long numbers make a note on the plan over 90 characters, the corner table moves below it.
- Where points are too crowded, a drawing leaves out some labels. The tables leave out nothing.
