// Lengths and positions. They're whole tenths of a millimetre, so that checks on them are exact.
import vectors { Vec2, vec2 }

// Anything that a tape can measure: up to 100 m.
pub type Length = Int where 0 <= it <= 1_000_000

// A point is at most two tapes from mark A, so this has room for any change of origin.
pub type Coordinate = Int where -10_000_000 <= it <= 10_000_000

// Seen from the room, x runs to the right and y runs into the alcove.
pub data Point { x: Coordinate, y: Coordinate }

// A position while it's being worked out, in the same units.
pub type Vector = Vec2<F64>

pub fn Point.vector(self) -> Vector { vec2(F64(@x), F64(@y)) }

pub fn nearest_point(vector: Vector) -> Point { Point { x: snap(vector.x), y: snap(vector.y) } }

fn snap(value: F64) -> Coordinate {
  value.round().to_int(-10_000_000, 10_000_000) else panic("positions are within a tape's reach")
}

pub fn nearest_tenth(length: F64) -> Int {
  length.round().to_int() else panic("lengths are finite")
}

pub spec fn squared_distance(a: Point, b: Point) -> Int {
  (a.x - b.x) * (a.x - b.x) + (a.y - b.y) * (a.y - b.y)
}

pub fn distance(a: Point, b: Point) -> Int {
  // It's the true distance, to the nearest tenth of a millimetre.
  claim result >= 0 and 4 * squared_distance(a, b) < (2 * result + 1) * (2 * result + 1)
  claim result == 0 or (2 * result - 1) * (2 * result - 1) <= 4 * squared_distance(a, b)

  across = a.x - b.x
  up = a.y - b.y
  ((4 * (across * across + up * up)).isqrt() + 1) / 2
}

expect distance(Point { x: 1, y: 1 }, Point { x: 4, y: 5 }) == 5
expect distance(Point { x: 0, y: 0 }, Point { x: 2, y: 2 }) == 3

// The triangle inequality: two steps, no longer than `first` and `second`, go no further than both.
pub proof fn triangle(a: Int, b: Int, first: Int, c: Int, d: Int, second: Int) {
  require first >= 0, a * a + b * b <= first * first
  require second >= 0, c * c + d * d <= second * second
  claim (a + c) * (a + c) + (b + d) * (b + d) <= (first + second) * (first + second)

  dot_is_at_most(a, b, first, c, d, second)
}

pub proof fn dot_is_at_most(a: Int, b: Int, first: Int, c: Int, d: Int, second: Int) {
  require first >= 0, a * a + b * b <= first * first
  require second >= 0, c * c + d * d <= second * second
  claim a * c + b * d <= first * second

  (along, aside) = (a * c + b * d, a * d - b * c)

  // Pythagoras, with one side along (a, b) and the other square to it.
  prove along * along + aside * aside == (a * a + b * b) * (c * c + d * d)
  mul_monotonic(a * a + b * b, first * first, c * c + d * d)
  mul_monotonic(c * c + d * d, second * second, first * first)
  at_most_by_squares(along, first * second)
}

proof fn at_most_by_squares(value: Int, bound: Int) {
  require bound >= 0, value * value <= bound * bound
  claim value <= bound
}

pub proof fn square_is_at_most(value: Int, bound: Int) {
  require value.abs() <= bound
  claim value * value <= bound * bound
}

pub data Segment { from: Point, to: Point }

// Joins each point to the next.
pub fn segments(points: [Point]) -> List<Segment> {
  claim result.size == max(points.size - 1, 0)
  claim every i, segment in result { segment.from == points[i] and segment.to == points[i + 1] }

  List.filled_by(max(points.size - 1, 0), i => Segment { from: points[i], to: points[i + 1] })
}

// Returns 1 for a point to the left of the segment's line, -1 for one to the right, and 0 on it.
pub fn Segment.side_of(self, point: Point) -> Int {
  ((@to.x - @from.x) * (point.y - @from.y) - (@to.y - @from.y) * (point.x - @from.x)).sign()
}

// Where one coordinate reaches this value. Returns none unless just one end is below the value.
pub fn Segment.crossing(self, coordinate: fn(Point) -> Int, value: Int) -> Point? {
  (start, end) = (coordinate(@from), coordinate(@to))
  if (start < value) == (end < value) { return none }
  nearest_point(@from.vector().mix(@to.vector(), F64(value - start) / F64(end - start)))
}

// A part of a segment, between two shares of its length.
pub data Stretch { from: F64 = 0.0, to: F64 = 1.0 }

pub fn Stretch.has(self, share: F64) -> Bool { @from <= share <= @to }

// Keeps the part where an amount isn't negative, if that has any length. The amount runs evenly
// from the segment's start to its end.
pub fn Stretch.clipped(self, at_start: F64, at_end: F64) -> Stretch? {
  if at_start >= 0.0 and at_end >= 0.0 { return self }
  if at_start < 0.0 and at_end < 0.0 { return none }
  zero = at_start / (at_start - at_end)
  kept = if at_start < 0.0 {
    Stretch { ..self, from: max(@from, zero) }
  } else {
    Stretch { ..self, to: min(@to, zero) }
  }

  if kept.from < kept.to { kept } else { none }
}

pub fn Segment.nearest_to(self, target: Vector, within: Stretch = Stretch {}) -> Vector {
  (start, end) = (@from.vector(), @to.vector())
  if @from == @to { return start }
  share = (target - start).dot(end - start) / (end - start).length_squared()
  start.mix(end, share.clamp(within.from, within.to))
}

pub fn Segment.distance_to(self, target: Vector) -> F64 { (@nearest_to(target) - target).length() }

// The area inside corners that run clockwise, from the front left round to the front right. It's
// negative if they run the other way.
pub fn area(corners: [Point]) -> F64 {
  var twice = 0.0
  for i, corner in corners {
    twice += corners[(i + 1) % corners.size].vector().cross(corner.vector())
  }

  twice / 2.0
}

pub data Bounds { left: Int, right: Int, front: Int, back: Int }

pub fn bounds_of(points: [Point]) -> Bounds {
  require points.size > 0
  claim every point in points { result.has(point) }
  claim (any point in points { point.x == result.left })
    and (any point in points { point.x == result.right })
    and (any point in points { point.y == result.front })
    and (any point in points { point.y == result.back })

  var bounds = Bounds {
    left: points[0].x,
    right: points[0].x,
    front: points[0].y,
    back: points[0].y,
  }

  for point in points { bounds = bounds.including(point) }

  bounds
}

pub fn Bounds.including(self, point: Point) -> Bounds {
  Bounds {
    left: min(@left, point.x),
    right: max(@right, point.x),
    front: min(@front, point.y),
    back: max(@back, point.y),
  }
}

pub fn Bounds.width(self) -> Int { @right - @left }
pub fn Bounds.depth(self) -> Int { @back - @front }

pub fn Bounds.middle(self) -> Point { Point { x: (@left + @right) / 2, y: (@front + @back) / 2 } }

pub fn Bounds.has(self, point: Point) -> Bool {
  @left <= point.x <= @right and @front <= point.y <= @back
}

pub fn Bounds.grown(self, by: Int) -> Bounds {
  Bounds { left: @left - by, right: @right + by, front: @front - by, back: @back + by }
}

// Clockwise from the front left.
pub fn Bounds.corners(self) -> List<Point> {
  [
    Point { x: @left, y: @front },
    Point { x: @left, y: @back },
    Point { x: @right, y: @back },
    Point { x: @right, y: @front },
  ]
}

// Writes tenths as millimetres, such as 1794.5 or 600.0.
pub fn millimetres(tenths: Int) -> Text {
  sign = if tenths < 0 { "-" } else { "" }
  "{sign}{tenths.abs() / 10}.{tenths.abs() % 10}"
}

expect millimetres(17_945) == "1794.5"
  and millimetres(6000) == "600.0"
  and millimetres(-4) == "-0.4"
