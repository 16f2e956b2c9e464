import vectors { vec2 }
import ./geometry { Bounds, Vector }
import ./helpers { is_inside, points }

fn block(left: Int, right: Int, depth: Int = 600, front: Int = 0) -> List<Point> {
  points([(left, front), (left, depth), (right, depth), (right, front)])
}

test "a piece can slide along its neighbour or close up to it, but can't come through it" {
  drift = each(-600, -1, 0, 1, 600)
  expect gets_past(block(500, 900), drift, block(0, 500)) == (drift <= 0)
  expect gets_past(block(0, 500), drift, block(500, 900)) == (drift >= 0)
}

test "a piece can cross an empty place, and just touch the piece beyond it" {
  expect gets_past(block(620, 900), 200, block(0, 500))
  expect not gets_past(block(620, 900), 201, block(0, 500))
}

test "a piece has further to go to get past one that overhangs" {
  earlier = block(0, 500, front: -40)
  expect gets_past(block(628, 900, front: -40), 200, earlier)
  expect not gets_past(block(627, 900, front: -40), 200, earlier)
}

test "pieces that overlap in place don't get past each other" {
  expect not gets_past(each(block(499, 900), block(100, 200), block(-9, 900)), 0, block(0, 500))
}

type Place = Int where -900 <= it <= 900
type Depth = Int where 10 <= it <= 900

// Whether any of the corners gets inside the bounds, as it takes 900 of these steps.
fn runs_into(corners: [Point], step: Vector, bounds: Bounds) -> Bool {
  for corner in corners {
    for count in 0..=900 {
      spot = corner.vector() + step.scale(F64(count))
      if [-0.001, 0.001].all(aside => is_inside(bounds.corners(), spot + vec2(aside, 0.0))) {
        return true
      }
    }
  }

  false
}

fn expect_agreement(moving: [Point], drift: Drift, earlier: [Point]) {
  passes = gets_past(moving, drift, earlier)
  step = vec2(F64(drift) / 100.0, 10.0)

  // The steps can miss a graze, so a refusal is checked against slightly larger pieces.
  slack = if passes { 0 } else { 1 }
  collides = runs_into(moving, step.scale(-1.0), bounds_of(earlier).grown(slack))
    or runs_into(earlier, step, bounds_of(moving).grown(slack))
  expect collides != passes
}

// The proof says that a pass is right. This also shows that a refusal is.
test "agrees with pulling the piece out, a millimetre at a time" (
  left: Place,
  depths: (Depth, Depth),
  drift: Drift,
) {
  expect_agreement(block(left, left + 100, depths.0), drift, block(-200, 200, depths.1))
}

test "agrees with pulling the piece out, wherever the front edge is" (
  left: Place,
  front: Place,
  depths: (Depth, Depth),
  drift: Drift,
) {
  moving = block(left, left + 100, front + depths.0, front)
  expect_agreement(moving, drift, block(-200, 200, front + depths.1, front))
}

test "an edge can hit a shallow piece that every corner misses" {
  expect not gets_past(block(201, 301, 899), 564, block(-200, 200, 10))
  expect_agreement(block(201, 301, 899), 564, block(-200, 200, 10))
}
