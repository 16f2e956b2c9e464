// The exact test that a piece gets past one that's already in place.
import ./clearance { Drift, between, metre }
import ./geometry { Coordinate, Point, bounds_of }

// The earlier piece lies behind the front edge, and to one side of a line that's square to it. The
// moving piece never enters that whole quarter of the floor, though it may touch it.
pub spec fn keeps_off_piece(moving: [Point], drift: Int, earlier: [Point]) -> Bool {
  any corner in earlier {
    is_kept_apart(moving, drift, earlier, corner.x, 1)
      or is_kept_apart(moving, drift, earlier, corner.x, -1)
  }
}

// It's 1 if the moving piece ends up to the right of the line, and -1 if to the left.
type Side = Int where it == 1 or it == -1

spec fn is_kept_apart(moving: [Point], drift: Int, earlier: [Point], line: Int, side: Int) -> Bool {
  (every corner in earlier { corner.y >= 0 and side * (corner.x - line) <= 0 })
    and every from in moving, to in moving { stays_beside(from, to, drift, line, side) }
}

// Take the spot that's `part / whole` of the way between two corners, and pull the piece out by
// `pulled / whole` steps of (drift, metre). The spot doesn't cross the line until it's in the room.
spec fn stays_beside(from: Point, to: Point, drift: Int, line: Int, side: Int) -> Bool {
  opaque
  every whole: Int, part: Int, pulled: Int {
    if 0 <= part <= whole and 0 <= pulled * metre <= between(from.y, to.y, part, whole) {
      between(side * (from.x - line), side * (to.x - line), part, whole) >= pulled * (side * drift)
    }
  }
}

// A piece that reaches its joint fills the corner where that meets the front edge. So whatever
// crosses the joint's line behind the front edge really does run into it.
pub fn gets_past(moving: [Point], drift: Drift, earlier: [Point]) -> Bool {
  claim if result { keeps_off_piece(moving, drift, earlier) }

  bounds = bounds_of(earlier)
  bounds.front >= 0
    and (keeps_to_side(moving, drift, bounds.right, 1)
      or keeps_to_side(moving, drift, bounds.left, -1))
}

fn keeps_to_side(moving: [Point], drift: Drift, line: Coordinate, side: Side) -> Bool {
  claim if result {
    every from in moving, to in moving { stays_beside(from, to, drift, line, side) }
  }

  if not moving.all(corner => is_beside(corner, drift, line, side)) { return false }
  prove every from in moving, to in moving { stays_beside(from, to, drift, line, side) } by {
    follows_its_ends(from, to, drift, line, side)
  }

  true
}

// Whether a corner is on this side of the line, both in place and as it crosses the front edge.
fn is_beside(corner: Point, drift: Drift, line: Coordinate, side: Side) -> Bool {
  side * (corner.x - line) >= 0 and side * ((corner.x - line) * metre - corner.y * drift) >= 0
}

proof fn follows_its_ends(from: Point, to: Point, drift: Drift, line: Coordinate, side: Side) {
  require is_beside(from, drift, line, side), is_beside(to, drift, line, side)
  claim stays_beside(from, to, drift, line, side)

  (first, last, slant) = (side * (from.x - line), side * (to.x - line), side * drift)
  prove every whole: Int, part: Int, pulled: Int {
    if 0 <= part <= whole and 0 <= pulled * metre <= between(from.y, to.y, part, whole) {
      between(first, last, part, whole) >= pulled * slant
    }
  } by {
    has_room_to_drift(first, from.y, last, to.y, slant, whole, part, pulled)
  }
}

// (a, b) and (c, d) are the two corners, measured from where the line meets the front edge.
proof fn has_room_to_drift(
  a: Int,
  b: Int,
  c: Int,
  d: Int,
  slant: Int,
  whole: Int,
  part: Int,
  pulled: Int,
) {
  require a >= 0, c >= 0, a * metre >= b * slant, c * metre >= d * slant
  require 0 <= part <= whole, 0 <= pulled * metre <= between(b, d, part, whole)
  claim between(a, c, part, whole) >= pulled * slant

  if slant > 0 {
    mul_monotonic(b * slant, a * metre, whole - part)
    mul_monotonic(d * slant, c * metre, part)

    // Until the spot is out, it has drifted less than it will have at the front edge.
    mul_monotonic(pulled * metre, between(b, d, part, whole), slant)
  }
}
