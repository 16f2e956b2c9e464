import vectors { vec2 }
import ./helpers { is_inside, points }

fn block(left: Int, right: Int, depth: Int = 600) -> List<Point> {
  points([(left, 0), (left, depth), (right, depth), (right, 0)])
}

test "a piece can slide along its neighbour or close up to it, but can't come through it" {
  drift = each(-600, -1, 0, 1, 600)
  expect gets_past(block(500, 900), drift, block(0, 500)) == (drift <= 0)
  expect gets_past(block(0, 500), drift, block(500, 900)) == (drift >= 0)
}

test "a piece can cross an empty place, and just touch the piece beyond it" {
  expect gets_past(block(620, 900), 200, block(0, 500))
  expect not gets_past(block(620, 900), 201, block(0, 500))
}

test "pieces that overlap in place don't get past each other" {
  expect not gets_past(each(block(499, 900), block(100, 200), block(-9, 900)), 0, block(0, 500))
}

type Place = Int where -900 <= it <= 900
type Depth = Int where 10 <= it <= 900

// The proof says that a pass is right. This also shows that a refusal is.
test "agrees with pulling the piece out, a millimetre at a time" (
  left: Place,
  depths: (Depth, Depth),
  drift: Drift,
) {
  (moving, earlier) = (block(left, left + 100, depths.0), block(-200, 200, depths.1))
  var hits = false, grazes = false
  for corner in moving {
    for pulled in 0..=900 {
      spot = corner.vector() - vec2(F64(drift) / 100.0, 10.0).scale(F64(pulled))
      hits = hits or (spot.x.abs() < 1999.99 and is_inside(earlier, spot))
      grazes = grazes or is_inside(bounds_of(earlier).grown(1).corners(), spot)
    }
  }

  expect if gets_past(moving, drift, earlier) { not hits } else { grazes }
}
