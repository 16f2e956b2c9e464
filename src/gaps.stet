// Finds the stretches of wall that the counter stands too far from for sealant alone.
import ./counter { Counter }
import ./geometry { Length, Point, Segment, Vector, nearest_point }
import ./survey { Number }

// The walls are walked a millimetre at a time.
const step = 10.0

pub data Gap {
  // It lies between these two points.
  first: Number,
  last: Number,
  length: Int,  // along the wall
  widest: Int,
  widest_at: Point,    // on the wall
  shape: List<Point>,  // along the wall, and back along the counter
}

// A spot on a wall, and the nearest spot on the counter.
data Sample { wall: Size, at: Vector, is_corner: Bool, edge: Size, nearest: Vector }

fn Sample.width(self) -> F64 { (@nearest - @at).length() }

pub fn find_gaps(counter: Counter, filler: Length) -> List<Gap> {
  walls = geometry.segments(counter.alcove.inner_posts().map(post => post.place))
  edges = counter.edges()
  var gaps = List<Gap>(), run = List<Sample>()
  for index, wall in walls {
    for sample in samples_along(index, wall, edges) {
      // A wall in front of the counter has nothing beside it to fill.
      if sample.at.y >= 0.0 and sample.width().round() > F64(filler) {
        run.push(sample)
      } else if run.size > 0 {
        gaps.push(gap_along(replace(edit run, []), counter))
      }
    }
  }

  if run.size > 0 { gaps.push(gap_along(run, counter)) }
  gaps
}

fn samples_along(index: Size, wall: Segment, edges: [Segment]) -> List<Sample> {
  (start, end) = (wall.from.vector(), wall.to.vector())
  length = (end - start).length()

  // No other edge can be the nearest to any spot on this wall.
  distances = edges.map(edge => edge.distance_to(start.mix(end, 0.5)))
  reach = (distances.min() else panic("a counter has edges")) + length
  var nearby = List<Size>()
  for edge, distance in distances {
    if distance <= reach { nearby.push(edge) }
  }

  steps = (length / step).to_int_clamped() + 1
  List.filled_by(steps + 1, i => {
    at = start.mix(end, F64(i) / F64(steps))
    edge = nearby.min_by(edge => edges[edge].distance_to(at)) else panic("the nearest is nearby")
    Sample { wall: index, at, is_corner: i == steps, edge, nearest: edges[edge].nearest_to(at) }
  })
}

fn gap_along(run: [Sample], counter: Counter) -> Gap {
  (first, last) = (run[0], run[run.size - 1])
  widest = run.max_by(sample => sample.width()) else panic("a run isn't empty")
  var shape: List<Point> = [nearest_point(first.at)], length = 0.0
  for i in 1..run.size {
    length += (run[i].at - run[i - 1].at).length()
    if run[i].is_corner or i == run.size - 1 { shape.push(nearest_point(run[i].at)) }
  }

  ((first_edge, start), (last_edge, end)) =
    (across_from(first, counter), across_from(last, counter))
  shape.push(end)
  for corner in reverse first_edge + 1..last_edge + 1 { shape.push(counter.outline[corner]) }
  shape.push(start)

  posts = counter.alcove.inner_posts()
  Gap {
    first: posts[first.wall].number,
    last: posts[last.wall + 1].number,
    length: whole(length),
    widest: whole(widest.width()),
    widest_at: nearest_point(widest.at),
    shape,
  }
}

// Where one end of a gap meets the counter, and on which edge. A gap that's open to the front is
// closed along the front, though some other part of the counter may be nearer.
fn across_from(end: Sample, counter: Counter) -> (Size, Point) {
  if end.at.y >= step { return (end.edge, nearest_point(end.nearest)) }
  outline = counter.outline
  if end.at.x < F64(outline[0].x) {
    (0, outline[0])
  } else {
    (outline.size - 2, outline[outline.size - 1])
  }
}

fn whole(length: F64) -> Int { length.round().to_int() else panic("lengths are finite") }
