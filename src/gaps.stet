// Finds the stretches of wall that the counter stands too far from for sealant alone.
import ./alcove { Post }
import ./counter { Counter }
import ./geometry { Length, Point, Segment, Vector, nearest_point }
import ./sight { Sight, Target }
import ./survey { Number }

// The walls are walked a millimetre at a time.
const step = 10.0

pub data Gap {
  // It lies between these two points.
  first: Number,
  last: Number,
  length: Int,  // along the wall
  widest: Int,
  widest_at: Point,    // on the wall
  shape: List<Point>,  // along the wall, and back along the counter
}

// A spot on a wall, the spot on the counter that's across from it, and the gap's width there.
data Sample { wall: Size, at: Vector, is_corner: Bool, nearest: Target, width: Int }

// The gap's points are on either side of this wall, and it's at least this wide.
spec fn Gap.covers(self, posts: [Post], wall: Int, width: Int) -> Bool {
  @widest >= width
    and (any i in 0..posts.size { i <= wall and posts[i].number == @first })
    and (any i in 0..posts.size { i > wall and posts[i].number == @last })
}

// If this spot is beside the counter, and too far from it or hidden from it, it's in a gap.
spec fn is_listed(sample: Sample, gaps: [Gap], posts: [Post], filler: Int) -> Bool {
  if sample.at.y >= 0.0 and (sample.width > filler or sample.nearest.is_hidden) {
    any gap in gaps { gap.covers(posts, sample.wall, sample.width) }
  }
}

pub fn find_gaps(counter: Counter, filler: Length) -> List<Gap> {
  claim every sample in walk(counter, filler) {
    is_listed(sample, result, counter.alcove.inner_posts(), filler)
  }

  claim every gap in result { gap.widest > filler }

  posts = counter.alcove.inner_posts()
  samples = walk(counter, filler)
  var gaps = List<Gap>(), from = 0
  for at, sample in samples {
    invariant every i in from..at { samples[i].width > filler }
    invariant every i in 0..from { is_listed(samples[i], gaps, posts, filler) }

    // A wall in front of the counter has nothing beside it to fill, and an overhang stands free.
    if sample.at.y >= 0.0 and sample.width > filler { continue }
    if from < at { gaps.push(gap_along(samples[from..at], posts, counter)) }
    from = at + 1
  }

  if from < samples.size { gaps.push(gap_along(samples[from..], posts, counter)) }
  gaps
}

spec fn is_in_order(run: [Sample]) -> Bool {
  every i in 0..run.size, j in 0..run.size { i > j or run[i].wall <= run[j].wall }
}

spec fn hidden_are_over(filler: Int, samples: [Sample]) -> Bool {
  every sample in samples { not sample.nearest.is_hidden or sample.width > filler }
}

// Two points in one place have no wall between them.
spec fn is_walked(wall: Int, posts: [Post], samples: [Sample]) -> Bool {
  posts.get(wall)?.place == posts.get(wall + 1)?.place
    or any sample in samples { sample.wall == wall }
}

// Measures every wall from one side of the opening round to the other.
fn walk(counter: Counter, filler: Length) -> List<Sample> {
  claim is_in_order(result) and hidden_are_over(filler, result)
  claim every wall in 0..counter.alcove.front.right - counter.alcove.front.left {
    is_walked(wall, counter.alcove.inner_posts(), result)
  }

  (posts, edges, walls) = (counter.alcove.inner_posts(), counter.edges(), counter.alcove.walls())
  var sight = Sight.new(edges, walls), samples = List<Sample>()
  for index, wall in geometry.segments(posts.map(post => post.place)) {
    invariant is_in_order(samples) and every sample in samples { sample.wall < index }
    invariant hidden_are_over(filler, samples)
    invariant every done in 0..index { is_walked(done, posts, samples) }

    if wall.from != wall.to {
      samples.append(samples_along(index, wall, filler, edit sight))
    }
  }

  samples
}

fn samples_along(index: Size, wall: Segment, filler: Length, edit sight: Sight) -> List<Sample> {
  claim result.size > 0 and every sample in result { sample.wall == index }
  claim hidden_are_over(filler, result)

  (start, end) = (wall.from.vector(), wall.to.vector())
  steps = ((end - start).length() / step).to_int_clamped() + 1
  List.filled_by(steps + 1, i => {
    at = start.mix(end, F64(i) / F64(steps))
    nearest = sight.nearest(wall, at)
    across = whole((nearest.at - at).length())

    // Sealant can't reach round a wall, however near the counter is.
    width = if nearest.is_hidden { max(across, filler + 1) } else { across }
    Sample { wall: index, at, is_corner: i == steps, nearest, width }
  })
}

fn gap_along(run: [Sample], posts: [Post], counter: Counter) -> Gap {
  proved require is_in_order(run)
  claim any sample in run { sample.width == result.widest }
  claim every sample in run { result.covers(posts, sample.wall, sample.width) }

  (first, last) = (run[0], run[run.size - 1])
  widest = run.max_by(sample => (sample.width, (sample.nearest.at - sample.at).length()))
    else panic("a run isn't empty")
  var shape: List<Point> = [nearest_point(first.at)], length = 0.0
  for i in 1..run.size {
    length += (run[i].at - run[i - 1].at).length()
    if run[i].is_corner or i == run.size - 1 { shape.push(nearest_point(run[i].at)) }
  }

  ((first_edge, start), (last_edge, end)) =
    (across_from(first, counter), across_from(last, counter))
  shape.push(end)
  for corner in reverse first_edge + 1..last_edge + 1 { shape.push(counter.outline[corner]) }
  shape.push(start)

  Gap {
    first: posts[first.wall].number,
    last: posts[last.wall + 1].number,
    length: whole(length),
    widest: run.map(sample => sample.width).max() else panic("a run isn't empty"),
    widest_at: nearest_point(widest.at),
    shape,
  }
}

// Where one end of a gap meets the counter, and on which edge. A gap that's open to the front is
// closed along y = 0, though some other part of the counter may be nearer.
fn across_from(end: Sample, counter: Counter) -> (Size, Point) {
  if end.at.y >= step { return (end.nearest.edge, nearest_point(end.nearest.at)) }
  outline = counter.outline
  if end.at.x < F64(outline[0].x) {
    (0, Point { x: outline[0].x, y: 0 })
  } else {
    (outline.size - 2, Point { x: outline[outline.size - 1].x, y: 0 })
  }
}

fn whole(length: F64) -> Int { length.round().to_int() else panic("lengths are finite") }
