// Turns and shifts the located points, without changing their shape. It works in whole numbers, so
// that this can be proved.
import ./geometry {
  Length, Point, Segment, distance, square_is_at_most, squared_distance, triangle,
}

// A direction, and its length rounded down. It's so long that the rounding is lost in a tenth.
type Axis { x: Component, y: Component, length: Int }
  claim @length >= 500_000_000
  claim @length * @length <= @x * @x + @y * @y < (@length + 1) * (@length + 1)

type Component = Int where -1_000_000_000 <= it <= 1_000_000_000

// The front runs to the right from x = 0, and lies the setback in front of y = 0. Each point is on
// the same side of it as before, so this is no mirror image.
pub spec fn is_square_to(front: Segment, setback: Int, before: Point, after: Point) -> Bool {
  (after.y + setback) * front.side_of(before) >= 0
    and (front.side_of(before) != 0 or after.y == -setback)
    and (before != front.from or after.x == 0)
    and (before != front.to or after.x >= 0)
}

pub fn square_to(front: Segment, setback: Length, points: [Point]) -> List<Point> {
  proved require front.from != front.to
  claim result.size == points.size
  claim every i, point in points { is_square_to(front, setback, point, result[i]) }

  // Every two points are as far apart as they were, give or take 0.2 mm of rounding.
  claim every i in 0..points.size, j in 0..points.size {
    (distance(result[i], result[j]) - distance(points[i], points[j])).abs() <= 2
  }

  axis = axis_along(front)
  turned = points.map(point => turn(point, front.from, axis, setback))
  prove every i, point in points { is_square_to(front, setback, point, turned[i]) } by {
    stays_on_its_side(point, turned[i], front, axis, stretch_of(front), setback)
  }

  prove every i in 0..points.size, j in 0..points.size {
    (distance(turned[i], turned[j]) - distance(points[i], points[j])).abs() <= 2
  } by {
    stay_apart(points[i], points[j], turned[i], turned[j], front.from, axis, setback)
  }

  turned
}

spec fn stretch_of(front: Segment) -> Int {
  claim result > 0

  1_000_000_000 / max(max((front.to.x - front.from.x).abs(), (front.to.y - front.from.y).abs()), 1)
}

fn axis_along(front: Segment) -> Axis {
  proved require front.from != front.to
  claim result.x == (front.to.x - front.from.x) * stretch_of(front)
  claim result.y == (front.to.y - front.from.y) * stretch_of(front)

  (across, up) = (front.to.x - front.from.x, front.to.y - front.from.y)
  stretch = 1_000_000_000 / max(across.abs(), up.abs())
  (x, y) = (across * stretch, up * stretch)
  proof is_long(x, y)
  Axis { x, y, length: (x * x + y * y).isqrt() }
}

proof fn is_long(x: Int, y: Int) {
  require max(x.abs(), y.abs()) >= 500_000_000
  claim x * x + y * y >= 500_000_000 * 500_000_000
}

// `after` is the nearest point to where the turn takes `before`.
spec fn is_turned(before: Point, after: Point, origin: Point, axis: Axis, setback: Int) -> Bool {
  (x, y) = (before.x - origin.x, before.y - origin.y)
  2 * (axis.length * after.x - (axis.x * x + axis.y * y)).abs() <= axis.length
    and 2 * (axis.length * (after.y + setback) - (axis.x * y - axis.y * x)).abs() <= axis.length
}

fn turn(point: Point, origin: Point, axis: Axis, setback: Length) -> Point {
  claim is_turned(point, result, origin, axis, setback)

  (x, y) = (point.x - origin.x, point.y - origin.y)
  Point {
    x: nearest(axis.x * x + axis.y * y, axis.length),
    y: nearest(axis.x * y - axis.y * x, axis.length) - setback,
  }
}

fn nearest(amount: Int, unit: Int) -> Int {
  require unit > 0
  claim 2 * (unit * result - amount).abs() <= unit

  (2 * amount + unit).floor_div(2 * unit)
}

proof fn stays_on_its_side(
  before: Point,
  after: Point,
  front: Segment,
  axis: Axis,
  stretch: Int,
  setback: Int,
) {
  require is_turned(before, after, front.from, axis, setback), stretch > 0
  require axis.x == (front.to.x - front.from.x) * stretch
  require axis.y == (front.to.y - front.from.y) * stretch
  claim is_square_to(front, setback, before, after)

  (x, y) = (before.x - front.from.x, before.y - front.from.y)
  (across, up) = (front.to.x - front.from.x, front.to.y - front.from.y)
  keeps_sign(after.y + setback, axis.length, across * y - up * x, stretch)
  keeps_sign(after.x, axis.length, across * x + up * y, stretch)
}

proof fn keeps_sign(rounded: Int, unit: Int, amount: Int, stretch: Int) {
  require unit > 0, stretch > 0, 2 * (unit * rounded - amount * stretch).abs() <= unit
  claim (amount < 0 or rounded >= 0) and (amount > 0 or rounded <= 0)
}

proof fn stay_apart(
  p: Point,
  q: Point,
  new_p: Point,
  new_q: Point,
  origin: Point,
  axis: Axis,
  setback: Int,
) {
  require is_turned(p, new_p, origin, axis, setback), is_turned(q, new_q, origin, axis, setback)
  claim (distance(new_p, new_q) - distance(p, q)).abs() <= 2

  // Measure in halves of a tenth, times the axis's length. An exact turn takes p - q to (x, y).
  unit = axis.length
  x = 2 * (axis.x * (p.x - q.x) + axis.y * (p.y - q.y))
  y = 2 * (axis.x * (p.y - q.y) - axis.y * (p.x - q.x))
  norm = axis.x * axis.x + axis.y * axis.y
  prove x * x + y * y == norm * (4 * squared_distance(p, q))

  // Rounding moves that by under 1.5 tenths.
  (new_x, new_y) = (2 * unit * (new_p.x - new_q.x), 2 * unit * (new_p.y - new_q.y))
  (slip_x, slip_y) = (new_x - x, new_y - y)
  square_is_at_most(slip_x, 2 * unit)
  square_is_at_most(slip_y, 2 * unit)

  // So it's no longer than it was,
  (was, now) = (distance(p, q), distance(new_p, new_q))
  longest = (unit + 1) * (2 * was + 1)
  mul_monotonic(norm, (unit + 1) * (unit + 1), 4 * squared_distance(p, q))
  triangle(x, y, longest, slip_x, slip_y, 3 * unit)
  rounds_to_at_most(now, squared_distance(new_p, new_q), unit, longest + 3 * unit, was + 2)

  // and no shorter.
  mul_monotonic(4 * squared_distance(new_p, new_q), (2 * now + 1) * (2 * now + 1), unit * unit)
  triangle(new_x, new_y, unit * (2 * now + 1), -slip_x, -slip_y, 3 * unit)
  rounds_to_at_most(was, squared_distance(p, q), unit, unit * (2 * now + 4), now + 2)
}

proof fn rounds_to_at_most(rounded: Int, square: Int, unit: Int, bound: Int, most: Int) {
  require rounded == 0 or (2 * rounded - 1) * (2 * rounded - 1) <= 4 * square
  require unit > 0, most >= 0, unit * unit * (4 * square) <= bound * bound
  require 0 <= bound < unit * (2 * most + 1)
  claim rounded <= most
}
