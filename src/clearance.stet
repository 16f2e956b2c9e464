// The exact test that an edge of the counter stays clear of a wall, in place and on its way in.
import ./geometry { Point, Segment }
import ./survey { Clearance }

// The counter moves this many millimetres to the right for each metre that it goes in.
pub type Drift = Int where -600 <= it <= 600
pub const metre = 1000

// `whole` times the coordinate that's `part / whole` of the way from one value to another.
pub spec fn between(from: Int, to: Int, part: Int, whole: Int) -> Int {
  from * (whole - part) + to * part
}

// Take the points that are `on_edge / whole` along the edge and `on_wall / whole` along the wall,
// and pull the counter out by `pulled / whole` steps of (drift, metre). They're still at least the
// clearance apart.
pub spec fn are_apart(
  edge: Segment,
  wall: Segment,
  drift: Int,
  clearance: Int,
  whole: Int,
  on_edge: Int,
  on_wall: Int,
  pulled: Int,
) -> Bool {
  x = between(wall.from.x, wall.to.x, on_wall, whole)
    - (between(edge.from.x, edge.to.x, on_edge, whole) - pulled * drift)
  y = between(wall.from.y, wall.to.y, on_wall, whole)
    - (between(edge.from.y, edge.to.y, on_edge, whole) - pulled * metre)
  x * x + y * y >= (clearance * whole) * (clearance * whole)
}

// No point of the edge is within the clearance of any point of the wall, wherever the counter is on
// its path, from in place to as far out as you like.
pub spec fn stays_clear(edge: Segment, wall: Segment, drift: Int, clearance: Int) -> Bool {
  opaque
  every whole: Int, on_edge: Int, on_wall: Int, pulled: Int {
    if whole > 0 and 0 <= on_edge <= whole and 0 <= on_wall <= whole and pulled >= 0 {
      are_apart(edge, wall, drift, clearance, whole, on_edge, on_wall, pulled)
    }
  }
}

// The area that the edge sweeps is convex, and so is the wall. So if they're far enough apart, a
// strip as wide as the clearance runs between them, and it's square to one of these directions.
pub fn is_clear(edge: Segment, wall: Segment, drift: Drift, clearance: Clearance) -> Bool {
  claim if result { stays_clear(edge, wall, drift, clearance) }

  path = Direction { x: drift, y: metre }
  along_edge = direction(edge.from, edge.to)
  along_wall = direction(wall.from, wall.to)
  [
    path.left(),
    path.right(),
    along_edge.left(),
    along_edge.right(),
    along_wall.left(),
    along_wall.right(),
    direction(edge.from, wall.from),
    direction(edge.from, wall.to),
    direction(edge.to, wall.from),
    direction(edge.to, wall.to),
  ].any(axis => separates(axis, edge, wall, drift, clearance))
}

type Span = Int where -20_000_000 <= it <= 20_000_000
data Direction { x: Span, y: Span }

fn direction(from: Point, to: Point) -> Direction {
  Direction { x: to.x - from.x, y: to.y - from.y }
}

fn Direction.left(self) -> Direction { Direction { x: -@y, y: @x } }
fn Direction.right(self) -> Direction { Direction { x: @y, y: -@x } }

// Whether the wall is at least the clearance beyond the edge along this axis, and pulling the
// counter out brings it no closer.
fn separates(
  axis: Direction,
  edge: Segment,
  wall: Segment,
  drift: Drift,
  clearance: Clearance,
) -> Bool {
  claim if result { stays_clear(edge, wall, drift, clearance) }

  gap = min(axis.x * wall.from.x + axis.y * wall.from.y, axis.x * wall.to.x + axis.y * wall.to.y)
    - max(axis.x * edge.from.x + axis.y * edge.from.y, axis.x * edge.to.x + axis.y * edge.to.y)
  if gap <= 0 or axis.x * drift + axis.y * metre < 0 { return false }
  if i128(gap) * i128(gap) < i128(clearance * clearance) * i128(axis.x * axis.x + axis.y * axis.y) {
    return false
  }

  prove every whole: Int, on_edge: Int, on_wall: Int, pulled: Int {
    if whole > 0 and 0 <= on_edge <= whole and 0 <= on_wall <= whole and pulled >= 0 {
      are_apart(edge, wall, drift, clearance, whole, on_edge, on_wall, pulled)
    }
  } by {
    strip_keeps_apart(
      axis.x, axis.y, gap, edge, wall, drift, clearance, whole, on_edge, on_wall, pulled,
    )
  }

  true
}

proof fn strip_keeps_apart(
  a: Int,
  b: Int,
  gap: Int,
  edge: Segment,
  wall: Segment,
  drift: Int,
  clearance: Int,
  whole: Int,
  on_edge: Int,
  on_wall: Int,
  pulled: Int,
) {
  require gap > 0, a * drift + b * metre >= 0, gap * gap >= clearance * clearance * (a * a + b * b)
  require gap
    == min(a * wall.from.x + b * wall.from.y, a * wall.to.x + b * wall.to.y)
      - max(a * edge.from.x + b * edge.from.y, a * edge.to.x + b * edge.to.y)
  claim if whole > 0 and 0 <= on_edge <= whole and 0 <= on_wall <= whole and pulled >= 0 {
    are_apart(edge, wall, drift, clearance, whole, on_edge, on_wall, pulled)
  }

  if whole > 0 and 0 <= on_edge <= whole and 0 <= on_wall <= whole and pulled >= 0 {
    x = between(wall.from.x, wall.to.x, on_wall, whole)
      - (between(edge.from.x, edge.to.x, on_edge, whole) - pulled * drift)
    y = between(wall.from.y, wall.to.y, on_wall, whole)
      - (between(edge.from.y, edge.to.y, on_edge, whole) - pulled * metre)
    (w0, w1) = (a * wall.from.x + b * wall.from.y, a * wall.to.x + b * wall.to.y)
    (e0, e1) = (a * edge.from.x + b * edge.from.y, a * edge.to.x + b * edge.to.y)
    stays_between(w0, w1, on_wall, whole)
    stays_between(e0, e1, on_edge, whole)

    // Along the axis, the two points are at least the strip's width apart.
    prove a * x + b * y >= gap * whole
    at_least_its_shadow(a, b, x, y, gap, clearance, whole)
  }
}

proof fn stays_between(from: Int, to: Int, part: Int, whole: Int) {
  require 0 <= part <= whole
  claim min(from, to) * whole <= between(from, to, part, whole) <= max(from, to) * whole
}

// The Cauchy-Schwarz inequality: (x, y) is at least as long as its shadow on the axis (a, b).
proof fn at_least_its_shadow(a: Int, b: Int, x: Int, y: Int, gap: Int, clearance: Int, whole: Int) {
  require gap > 0, whole > 0, a * x + b * y >= gap * whole
  require gap * gap >= clearance * clearance * (a * a + b * b)
  claim x * x + y * y >= (clearance * whole) * (clearance * whole)

  norm = a * a + b * b
  shadow = a * x + b * y
  aside = a * y - b * x
  prove norm > 0

  // Pythagoras, with one side along the axis and the other square to it.
  prove norm * (x * x + y * y) == shadow * shadow + aside * aside
  prove aside * aside >= 0
  mul_monotonic(gap * whole, shadow, shadow)
  mul_monotonic(clearance * clearance * norm, gap * gap, whole * whole)
}
