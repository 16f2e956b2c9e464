fn segment(x0: Int, y0: Int, x1: Int, y1: Int) -> Segment {
  Segment { from: Point { x: x0, y: y0 }, to: Point { x: x1, y: y1 } }
}

test "just the clearance is enough, and a tenth less isn't" {
  back = segment(0, 500, 900, 500)
  expect is_clear(back, segment(-100, 530, 1000, 530), 0, 30)
  expect not is_clear(back, segment(-100, 529, 1000, 530), 0, 30)
  expect is_clear(back, segment(918, 524, 2000, 600), 0, 30)
  expect not is_clear(back, segment(918, 523, 2000, 600), 0, 30)
}

test "a wall that's only in the way going in isn't clear" {
  back = segment(0, 500, 900, 500)
  jamb = segment(880, -2000, 950, -2000)
  expect not is_clear(back, jamb, 0, 30)
  expect is_clear(back, jamb, 21, 30)
}

type Small = Int where -40 <= it <= 40
type Margin = Int where 1 <= it <= 20

// The proof says that a pass is right. This also shows that a refusal is.
test "agrees with walking along the edge, the wall and the path" (
  ends: [Small; 8],
  drift: Drift,
  margin: Margin,
) {
  edge = segment(ends[0], ends[1], ends[2], ends[3])
  wall = segment(ends[4], ends[5], ends[6], ends[7])
  out = Point { x: -drift, y: -metre }.vector().normalize_or_zero()
  var closest = F64.infinity()
  for i in 0..=50 {
    for j in 0..=50 {
      apart = wall.from.vector().mix(wall.to.vector(), F64(i) / 50.0)
        - edge.from.vector().mix(edge.to.vector(), F64(j) / 50.0)
      closest = min(closest, (apart - out.scale(max(apart.dot(out), 0.0))).length())
    }
  }

  // The steps are at most 2.3 long, so the walk can miss the closest approach by that much.
  if is_clear(edge, wall, drift, margin) {
    expect closest > F64(margin) - 1e-6
  } else {
    expect closest < F64(margin) + 2.3
  }
}
