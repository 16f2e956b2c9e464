// Finds the stretches of wall that the counter stands too far from for sealant alone.
import ./alcove { Alcove, Post }
import ./counter { Counter }
import ./geometry { Length, Point, Segment, Stretch, Vector, nearest_point }
import ./sight { Sight, Target }
import ./survey { Number }

// The walls are walked a millimetre at a time.
const step = 10.0

pub data Gap {
  // It lies between these two points.
  first: Number,
  last: Number,
  length: Int,  // along the wall
  widest: Int,
  widest_at: Point,    // on the wall
  shape: List<Point>,  // along the wall, and back along the counter
}

// A spot on a wall, the spot on the counter that's across from it, and the gap's width there.
data Sample {
  wall: Size,
  at: Vector,
  is_corner: Bool,
  is_by_overhang: Bool,
  nearest: Target,
  width: Int,
}

// Whether no wall was left out between the two, as it can be beyond the front points.
fn Sample.follows(self, before: Sample) -> Bool {
  @wall == before.wall or (before.is_corner and @at == before.at)
}

// The gap's points are on either side of this wall, and it's at least this wide.
spec fn Gap.covers(self, posts: [Post], wall: Int, width: Int) -> Bool {
  @widest >= width
    and (any i in 0..posts.size { i <= wall and posts[i].number == @first })
    and (any i in 0..posts.size { i > wall and posts[i].number == @last })
}

// If this spot is beside the counter, and too far from it or hidden from it, it's in a gap.
spec fn is_listed(sample: Sample, gaps: [Gap], posts: [Post], filler: Int) -> Bool {
  if (sample.at.y >= 0.0 or sample.is_by_overhang)
      and (sample.width > filler or sample.nearest.is_hidden) {
    any gap in gaps { gap.covers(posts, sample.wall, sample.width) }
  }
}

pub fn find_gaps(counter: Counter, filler: Length) -> List<Gap> {
  claim every sample in walk(counter, filler) {
    is_listed(sample, result, counter.alcove.posts, filler)
  }

  claim every gap in result { gap.widest > filler }

  posts = counter.alcove.posts
  samples = walk(counter, filler)
  var gaps = List<Gap>(), from = 0
  for at, sample in samples {
    invariant every i in from..at { samples[i].width > filler }
    invariant every i in 0..from { is_listed(samples[i], gaps, posts, filler) }

    if from < at and not sample.follows(samples[at - 1]) {
      gaps.push(gap_along(samples, from, at, counter))
      from = at
    }

    // A wall in front of the counter has nothing beside it to fill.
    if (sample.at.y >= 0.0 or sample.is_by_overhang) and sample.width > filler { continue }
    if from < at { gaps.push(gap_along(samples, from, at, counter)) }
    from = at + 1
  }

  if from < samples.size { gaps.push(gap_along(samples, from, samples.size, counter)) }
  gaps
}

spec fn is_in_order(run: [Sample]) -> Bool {
  every i in 0..run.size, j in 0..run.size { i > j or run[i].wall <= run[j].wall }
}

spec fn hidden_are_over(filler: Int, samples: [Sample]) -> Bool {
  every sample in samples { not sample.nearest.is_hidden or sample.width > filler }
}

// Two points in one place have no wall between them.
spec fn is_walked(wall: Int, alcove: Alcove, samples: [Sample]) -> Bool {
  if alcove.front.left <= wall < alcove.front.right
      and alcove.posts.get(wall)?.place != alcove.posts.get(wall + 1)?.place {
    any sample in samples { sample.wall == wall }
  }
}

// Measures every wall from one side of the opening round to the other, and any more that stand
// beside an overhang.
fn walk(counter: Counter, filler: Length) -> List<Sample> {
  claim is_in_order(result) and hidden_are_over(filler, result)
  claim every wall in 0..counter.alcove.posts.size - 1 { is_walked(wall, counter.alcove, result) }

  (edges, walls) = (counter.edges(), counter.alcove.walls())
  var sight = Sight.new(edges, walls), samples = List<Sample>()
  for index, wall in walls {
    invariant is_in_order(samples) and every sample in samples { sample.wall < index }
    invariant every done in 0..index { is_walked(done, counter.alcove, samples) }

    if wall.from != wall.to {
      samples.append(samples_along(index, wall, counter, filler, edit sight))
    }
  }

  samples
}

fn is_inner(wall: Size, alcove: Alcove) -> Bool { alcove.front.left <= wall < alcove.front.right }

fn samples_along(
  index: Size,
  wall: Segment,
  counter: Counter,
  filler: Length,
  edit sight: Sight,
) -> List<Sample> {
  claim result.size > 0 or not is_inner(index, counter.alcove)
  claim hidden_are_over(filler, result) and every sample in result { sample.wall == index }

  (start, end) = (wall.from.vector(), wall.to.vector())
  beside = beside_overhang(wall, counter)
  if beside is none and not is_inner(index, counter.alcove) { return [] }
  steps = ((end - start).length() / step).to_int_clamped() + 1
  var shares = List.filled_by(steps + 1, i => F64(i) / F64(steps))
  if beside is some(stretch) {
    if not is_inner(index, counter.alcove) { shares.retain(share => stretch.has(share)) }
    shares.extend([stretch.from, stretch.to])
    shares.sort()
  }

  shares.map(share => {
    at = start.mix(end, share)
    nearest = sight.nearest(wall, at)
    across = whole((nearest.at - at).length())

    // Sealant can't reach round a wall, however near the counter is.
    width = if nearest.is_hidden { max(across, filler + 1) } else { across }
    is_by_overhang = beside is some(stretch) and stretch.has(share)
    Sample { wall: index, at, is_corner: share == 1.0, is_by_overhang, nearest, width }
  })
}

// The part of a wall that's between y = 0 and the front edge. Returns none if that has no length,
// or faces the room more than it faces the counter's end.
fn beside_overhang(wall: Segment, counter: Counter) -> Stretch? {
  overhang = counter.alcove.overhang
  if overhang == 0 { return none }
  in_front = try Stretch {}.clipped(F64(-wall.from.y), F64(-wall.to.y))
  stretch = try in_front.clipped(F64(wall.from.y + overhang), F64(wall.to.y + overhang))

  // A wall faces to the right of the way that it runs.
  middle = wall.from.vector().mix(wall.to.vector(), (stretch.from + stretch.to) / 2.0)
  (to_right, to_room) = (wall.to.y - wall.from.y, wall.to.x - wall.from.x)
  to_end = if middle.x < F64(counter.outline[0].x) { to_right } else { -to_right }
  if to_room > to_end { none } else { stretch }
}

fn gap_along(samples: [Sample], from: Size, to: Size, counter: Counter) -> Gap {
  require from < to, to <= samples.size
  proved require is_in_order(samples[from..to])
  claim any sample in samples[from..to] { sample.width == result.widest }
  claim every sample in samples[from..to] {
    result.covers(counter.alcove.posts, sample.wall, sample.width)
  }

  (run, posts) = (samples[from..to], counter.alcove.posts)
  (first, last) = (run[0], run[run.size - 1])
  widest = run.max_by(sample => (sample.width, (sample.nearest.at - sample.at).length()))
    else panic("a run isn't empty")
  var length = 0.0
  for i in 1..run.size { length += (run[i].at - run[i - 1].at).length() }

  // The space round such a corner is too far from the counter too, so it's drawn with the gap.
  drawn_from = if first.is_round_corner_from(samples.get(from - 1)) { from - 1 } else { from }
  drawn_to = if last.is_round_corner_from(samples.get(to)) { to + 1 } else { to }

  Gap {
    first: posts[first.wall].number,
    last: posts[last.wall + 1].number,
    length: whole(length),
    widest: run.map(sample => sample.width).max() else panic("a run isn't empty"),
    widest_at: nearest_point(widest.at),
    shape: shape_along(samples[drawn_from..drawn_to], counter),
  }
}

// Whether a wall hides the part of the counter that's nearest to the spot beside this one.
fn Sample.is_round_corner_from(self, neighbour: Sample?) -> Bool {
  @at.y >= step
    and neighbour is some(other)
    and (@nearest.is_hidden or F64(@width - other.width) > step)
}

fn shape_along(run: [Sample], counter: Counter) -> List<Point> {
  var shape: List<Point> = [nearest_point(run[0].at)]
  for i in 1..run.size {
    if run[i].is_corner or i == run.size - 1 { shape.push(nearest_point(run[i].at)) }
  }

  (first_edge, start) = across_from(run[0], counter)
  (last_edge, end) = across_from(run[run.size - 1], counter)
  shape.push(end)
  for corner in reverse first_edge + 1..last_edge + 1 { shape.push(counter.outline[corner]) }
  shape.push(start)
  shape
}

// Where one end of a gap meets the counter, and on which edge. A gap that's open to the front is
// closed along y = 0, or level with its end if that's beside the overhang, though some other part
// of the counter may be nearer.
fn across_from(end: Sample, counter: Counter) -> (Size, Point) {
  if end.at.y >= step { return (end.nearest.edge, nearest_point(end.nearest.at)) }
  (outline, y) = (counter.outline, min(nearest_point(end.at).y, 0))
  if end.at.x < F64(outline[0].x) {
    (0, Point { x: outline[0].x, y })
  } else {
    (outline.size - 2, Point { x: outline[outline.size - 1].x, y })
  }
}

fn whole(length: F64) -> Int { length.round().to_int() else panic("lengths are finite") }
