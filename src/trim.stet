// Works out the largest shape that can slide in, without its overhang. This uses floats, so the
// counter module checks whatever comes out of it.
//
// Each point of the counter travels along a lane, which is a line parallel to the slide, and a lane
// is named by the x at which it crosses y = 0. The counter can reach up each lane as far as the
// first wall in it, so its outline is the lower envelope of the walls.
import vectors { vec2 }
import ./alcove { Alcove }
import ./clearance { Drift, metre }
import ./geometry { Point, Segment, Vector, nearest_point }

// Beyond every wall.
const far_away = 1e9

// The depth of an obstacle in each lane.
data Line { lane: F64, depth: F64, slope: F64 }

fn Line.at(self, lane: F64) -> F64 { @depth + @slope * (lane - @lane) }
fn flat(depth: F64) -> Line { Line { lane: 0.0, depth, slope: 0.0 } }

// Neighbouring lanes in which one line is the obstacle. A list of bands covers all lanes from
// -far_away to far_away, and each starts where the last ended.
data Band { until: F64, line: Line }

// Returns the corners from the front left round to the front right, or none if nothing fits. If a
// wall reaches y = 0 and divides the space, it takes the largest part. It treats any shadows as
// more walls.
pub fn largest_outline(
  alcove: Alcove,
  drift: Drift,
  margin: Int,
  shadows: [Segment] = [],
) -> List<Point>? {
  slant = F64(drift) / F64(metre)
  inner = alcove.inner_posts()
  var from = lane_of(inner[0].place, drift)
  last = lane_of(inner[inner.size - 1].place, drift)
  var reach = List<Vector>()
  for band in envelope(alcove.walls() + shadows, drift, F64(margin)) {
    until = min(band.until, last)
    if until <= from { continue }
    for lane in [from, until] {
      depth = band.line.at(lane)
      reach.push(vec2(lane + slant * depth, depth))
    }

    from = until
  }

  parts_behind_front(reach)
    .filter(part => geometry.area(part) > 0.0)
    .max_by(part => geometry.area(part))
}

fn lane_of(point: Point, drift: Drift) -> F64 {
  F64(point.x * metre - point.y * drift) / F64(metre)
}

fn envelope(walls: [Segment], drift: Drift, margin: F64) -> List<Band> {
  if walls is [wall] { return padded(wall, drift, margin) }
  half = walls.size / 2
  lower(envelope(walls[..half], drift, margin), envelope(walls[half..], drift, margin))
}

// The near side of one wall, moved out by the margin toward the front and to both sides.
fn padded(wall: Segment, drift: Drift, margin: F64) -> List<Band> {
  aside = margin * (F64(drift) / F64(metre)).hypot(1.0)
  var ends = [wall.from, wall.to].map(end => vec2(lane_of(end, drift), F64(end.y) - margin))
  ends.sort_by(end => end.x)
  (left, right) = (ends[0], ends[1])
  slope = if right.x > left.x { (right.y - left.y) / (right.x - left.x) } else { 0.0 }
  sky = flat(far_away)
  face: List<Band> = if left.y <= right.y {
    [
      Band { until: left.x + aside, line: flat(left.y) },
      Band { until: right.x + aside, line: Line { lane: left.x + aside, depth: left.y, slope } },
    ]
  } else {
    [
      Band { until: right.x - aside, line: Line { lane: left.x - aside, depth: left.y, slope } },
      Band { until: right.x + aside, line: flat(right.y) },
    ]
  }

  [Band { until: left.x - aside, line: sky }] + face + [Band { until: far_away, line: sky }]
}

fn lower(first: [Band], second: [Band]) -> List<Band> {
  var bands = List<Band>(), from = -far_away, i = 0, j = 0
  while from < far_away {
    (a, b) = (first[i].line, second[j].line)
    until = min(first[i].until, second[j].until)
    if first[i].until == until { i += 1 }
    if second[j].until == until { j += 1 }
    if until <= from { continue }

    (lead, end_lead) = (b.at(from) - a.at(from), b.at(until) - a.at(until))
    if lead * end_lead < 0.0 {
      crossing = from + (until - from) * lead / (lead - end_lead)
      extend(edit bands, min(crossing, until), if lead > 0.0 { a } else { b })
      extend(edit bands, until, if lead > 0.0 { b } else { a })
    } else {
      extend(edit bands, until, if lead + end_lead >= 0.0 { a } else { b })
    }

    from = until
  }

  bands
}

fn extend(edit bands: List<Band>, until: F64, line: Line) {
  if bands.last()?.line == line { _ = bands.pop() }
  bands.push(Band { until, line })
}

// Cuts a path where it crosses y = 0. The path has to start and end in front of that.
fn parts_behind_front(path: [Vector]) -> List<List<Point>> {
  var parts = List<List<Point>>(), part = List<Point>()
  for i in 1..path.size {
    (from, to) = (path[i - 1], path[i])
    if (from.y > 0.0) != (to.y > 0.0) {
      part.push(nearest_point(from.mix(to, from.y / (from.y - to.y))))
    }

    if to.y > 0.0 {
      part.push(nearest_point(to))
    } else if part.size > 0 {
      part.dedup()
      parts.push(replace(edit part, []))
    }
  }

  parts
}

// No saw follows a kink of under 0.2 mm.
pub const smallest_kink = 2

// Drops the corners that are too slight to cut, by the Douglas-Peucker method.
pub fn simplified(outline: [Point]) -> List<Point> {
  var kept: List<Point> = [outline[0]], from = 0, ends: List<Int> = [outline.size - 1]
  while ends.last() is some(to) {
    chord = Segment { from: outline[from], to: outline[to] }
    between = outline[from + 1..to]
    if between.find_max_by(corner => chord.distance_to(corner.vector())) is some(at)
        and chord.distance_to(between[at].vector()) > F64(smallest_kink) {
      ends.push(from + 1 + at)
    } else {
      kept.push(outline[to])
      from = to
      _ = ends.pop()
    }
  }

  kept
}
