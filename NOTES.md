# Notes

## Open questions about the spec
- **What is the tolerance?** The spec gives none. It's 3 mm unless the survey sets another.
- **May the counter slide in at an angle?** The spec asks for a straight path from the front. In a
  leaning alcove a slanted one saves a wedge of filler, so it may, unless the survey forbids it.
- **Is a counter drawn while a point is flagged?** No. The crew has one chance, so they get the
  check table and a map of the points, and nothing that they could cut from.
- **Which units?** Millimetres only.

## Rules that must always hold
1. The counter never overlaps a wall, either in place or on its straight path in.
2. A point whose measurements disagree beyond tolerance is flagged for remeasuring.
3. Every measured point keeps its number and appears exactly once in the check table.
4. I'm never given a plan or a template to cut from while a point is flagged, not even one left
   over from an earlier run.
5. The templates are full size, and together show the whole edge that I have to cut.
6. Every gap that needs filler is shown.
