// The exact test that a piece gets past one that's already in place.
import ./clearance { Drift, between, metre }
import ./geometry { Coordinate, Point, bounds_of }

// The earlier piece lies behind its front edge, and to one side of a line that's square to it. The
// moving piece never enters that whole quarter of the floor, though it may touch it.
pub spec fn keeps_off_piece(moving: [Point], drift: Int, earlier: [Point]) -> Bool {
  any outermost in earlier, foremost in earlier {
    tip = Point { x: outermost.x, y: foremost.y }
    is_kept_apart(moving, drift, earlier, tip, 1) or is_kept_apart(moving, drift, earlier, tip, -1)
  }
}

// It's 1 if the moving piece ends up to the right of the line, and -1 if to the left.
type Side = Int where it == 1 or it == -1

// `tip` is where the line meets the front edge.
spec fn is_kept_apart(
  moving: [Point],
  drift: Int,
  earlier: [Point],
  tip: Point,
  side: Int,
) -> Bool {
  (every corner in earlier { corner.y >= tip.y and side * (corner.x - tip.x) <= 0 })
    and every from in moving, to in moving { stays_beside(from, to, drift, tip, side) }
}

// Take the spot that's `part / whole` of the way between two corners, and pull the piece out by
// `pulled / whole` steps of (drift, metre). The spot doesn't cross the line until it's in the room.
spec fn stays_beside(from: Point, to: Point, drift: Int, tip: Point, side: Int) -> Bool {
  opaque
  every whole: Int, part: Int, pulled: Int {
    if 0 <= part <= whole
        and 0 <= pulled * metre <= between(from.y - tip.y, to.y - tip.y, part, whole) {
      between(side * (from.x - tip.x), side * (to.x - tip.x), part, whole)
        >= pulled * (side * drift)
    }
  }
}

// A piece that reaches its joint fills the corner where that meets the front edge. So whatever
// crosses the joint's line behind the front edge really does run into it.
pub fn gets_past(moving: [Point], drift: Drift, earlier: [Point]) -> Bool {
  claim if result { keeps_off_piece(moving, drift, earlier) }

  bounds = bounds_of(earlier)
  keeps_to_side(moving, drift, Point { x: bounds.right, y: bounds.front }, 1)
    or keeps_to_side(moving, drift, Point { x: bounds.left, y: bounds.front }, -1)
}

fn keeps_to_side(moving: [Point], drift: Drift, tip: Point, side: Side) -> Bool {
  claim if result {
    every from in moving, to in moving { stays_beside(from, to, drift, tip, side) }
  }

  if not moving.all(corner => is_beside(corner, drift, tip, side)) { return false }
  prove every from in moving, to in moving { stays_beside(from, to, drift, tip, side) } by {
    follows_its_ends(from, to, drift, tip, side)
  }

  true
}

// Whether a corner is on this side of the line, both in place and as it crosses the front edge.
fn is_beside(corner: Point, drift: Drift, tip: Point, side: Side) -> Bool {
  side * (corner.x - tip.x) >= 0
    and side * ((corner.x - tip.x) * metre - (corner.y - tip.y) * drift) >= 0
}

proof fn follows_its_ends(from: Point, to: Point, drift: Drift, tip: Point, side: Side) {
  require is_beside(from, drift, tip, side), is_beside(to, drift, tip, side)
  claim stays_beside(from, to, drift, tip, side)

  (first, last, slant) = (side * (from.x - tip.x), side * (to.x - tip.x), side * drift)
  prove every whole: Int, part: Int, pulled: Int {
    if 0 <= part <= whole
        and 0 <= pulled * metre <= between(from.y - tip.y, to.y - tip.y, part, whole) {
      between(first, last, part, whole) >= pulled * slant
    }
  } by {
    has_room_to_drift(first, from.y - tip.y, last, to.y - tip.y, slant, whole, part, pulled)
  }
}

// (a, b) and (c, d) are the two corners, measured from where the line meets the front edge.
proof fn has_room_to_drift(
  a: Int,
  b: Int,
  c: Int,
  d: Int,
  slant: Int,
  whole: Int,
  part: Int,
  pulled: Int,
) {
  require a >= 0, c >= 0, a * metre >= b * slant, c * metre >= d * slant
  require 0 <= part <= whole, 0 <= pulled * metre <= between(b, d, part, whole)
  claim between(a, c, part, whole) >= pulled * slant

  if slant > 0 {
    // Both corners reach the front edge on their own side, so the spot between them does too.
    mul_monotonic(b * slant, a * metre, whole - part)
    mul_monotonic(d * slant, c * metre, part)

    // Until the spot is out, it has drifted less than it will have at the front edge.
    mul_monotonic(pulled * metre, between(b, d, part, whole), slant)
  }
}
