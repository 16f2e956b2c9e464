// Finds the stretches of wall that the counter stands too far from for sealant alone.
import ./alcove { Post }
import ./counter { Counter }
import ./geometry { Length, Point, nearest_point, nearest_tenth }
import ./samples { Sample, is_in_order, measure_walls }
import ./spots
import ./survey { Number }

// The walls are walked a millimetre at a time.
const step = spots.spacing

pub data Gap {
  // It lies between these two points.
  first: Number,
  last: Number,
  length: Int,  // along the wall
  widest: Int,
  widest_at: Point,    // on the wall
  shape: List<Point>,  // along the wall, and back along the counter
}

// The gap's points are on either side of this wall, and it's at least this wide.
spec fn Gap.covers(self, posts: [Post], wall: Int, width: Int) -> Bool {
  @widest >= width
    and (any i in 0..posts.size { i <= wall and posts[i].number == @first })
    and (any i in 0..posts.size { i > wall and posts[i].number == @last })
}

// If this spot is beside the counter, and too far from it or hidden from it, it's in a gap.
spec fn is_listed(sample: Sample, gaps: [Gap], posts: [Post], filler: Int) -> Bool {
  if sample.spot.is_by_counter and (sample.width > filler or sample.nearest.is_hidden) {
    any gap in gaps { gap.covers(posts, sample.spot.wall, sample.width) }
  }
}

pub fn find_gaps(counter: Counter, filler: Length) -> List<Gap> {
  claim every sample in measure_walls(counter, filler) {
    is_listed(sample, result, counter.alcove.posts, filler)
  }

  claim every gap in result { gap.widest > filler }

  posts = counter.alcove.posts
  samples = measure_walls(counter, filler)
  var gaps = List<Gap>(), from = 0
  for at, sample in samples {
    invariant every i in from..at { samples[i].width > filler }
    invariant every i in 0..from { is_listed(samples[i], gaps, posts, filler) }

    if from < at and not sample.spot.follows(samples[at - 1].spot) {
      gaps.push(gap_along(samples, from, at, counter))
      from = at
    }

    if sample.spot.is_by_counter and sample.width > filler { continue }
    if from < at { gaps.push(gap_along(samples, from, at, counter)) }
    from = at + 1
  }

  if from < samples.size { gaps.push(gap_along(samples, from, samples.size, counter)) }
  gaps
}

fn gap_along(samples: [Sample], from: Size, to: Size, counter: Counter) -> Gap {
  require from < to, to <= samples.size
  proved require is_in_order(samples[from..to])
  claim any sample in samples[from..to] { sample.width == result.widest }
  claim every sample in samples[from..to] {
    result.covers(counter.alcove.posts, sample.spot.wall, sample.width)
  }

  (run, posts) = (samples[from..to], counter.alcove.posts)
  (first, last) = (run[0], run[run.size - 1])
  widest = run.max_by(sample => (sample.width, (sample.nearest.at - sample.spot.at).length()))
    else panic("a run isn't empty")
  var length = 0.0
  for i in 1..run.size { length += (run[i].spot.at - run[i - 1].spot.at).length() }

  // The space round such a corner is too far from the counter too, so it's drawn with the gap.
  drawn_from = if is_round_corner(first, samples.get(from - 1)) { from - 1 } else { from }
  drawn_to = if is_round_corner(last, samples.get(to)) { to + 1 } else { to }

  Gap {
    first: posts[first.spot.wall].number,
    last: posts[last.spot.wall + 1].number,
    length: nearest_tenth(length),
    widest: run.map(sample => sample.width).max() else panic("a run isn't empty"),
    widest_at: nearest_point(widest.spot.at),
    shape: shape_along(samples[drawn_from..drawn_to], counter),
  }
}

// Whether a wall hides the part of the counter that's nearest to the spot beside this one.
fn is_round_corner(end: Sample, neighbour: Sample?) -> Bool {
  end.spot.at.y >= step
    and neighbour is some(other)
    and (end.nearest.is_hidden or F64(end.width - other.width) > step)
}

fn shape_along(run: [Sample], counter: Counter) -> List<Point> {
  var shape: List<Point> = [nearest_point(run[0].spot.at)]
  for i in 1..run.size {
    if run[i].spot.ends_wall or i == run.size - 1 { shape.push(nearest_point(run[i].spot.at)) }
  }

  (first_edge, start) = across_from(run[0], counter)
  (last_edge, end) = across_from(run[run.size - 1], counter)
  shape.push(end)
  for corner in reverse first_edge + 1..last_edge + 1 { shape.push(counter.outline[corner]) }
  shape.push(start)
  shape
}

// Where one end of a gap meets the counter, and on which edge. A gap that's open to the front is
// closed along y = 0, or level with its end if that's beside the overhang, though some other part
// of the counter may be nearer.
fn across_from(end: Sample, counter: Counter) -> (Size, Point) {
  if end.spot.at.y >= step { return (end.nearest.edge, nearest_point(end.nearest.at)) }
  (outline, y) = (counter.outline, min(nearest_point(end.spot.at).y, 0))
  if end.spot.at.x < F64(outline[0].x) {
    (0, Point { x: outline[0].x, y })
  } else {
    (outline.size - 2, Point { x: outline[outline.size - 1].x, y })
  }
}
