import random
import ./helpers { alcove_of, is_inside, points, rough_walls }

fn fitted(walls: [Point]) -> Counter { counter.fit(alcove_of(walls), 0, 30) else panic("it fits") }

test "a square alcove needs no filler, unless the clearance itself is too wide" {
  box = fitted(points([(0, 0), (0, 600), (1000, 600), (1000, 0)]))
  expect find_gaps(box, 60).is_empty()
  [gap] = find_gaps(box, 29) else panic("there's one gap, all the way round")
  expect gap.first == 1 and gap.last == 4 and gap.length == 22_000 and gap.widest == 42
}

test "each wall that falls away leaves a wedge" {
  walls = points([(0, 0), (-30, 600), (500, 600), (1060, 600), (1000, 0)])
  [left, right] = find_gaps(fitted(walls), 60) else panic("there are two gaps")
  expect (left.first, left.last, left.widest, left.widest_at) == (1, 3, 331, walls[1])
  expect (right.first, right.last, right.widest, right.widest_at) == (3, 5, 631, walls[3])
}

test "a wall in front of the counter isn't a gap" {
  expect find_gaps(fitted(points([(0, -80), (0, 600), (1000, 600), (1000, -80)])), 60).is_empty()
}

type Roughness = Int where 0 <= it <= 600

test "wherever a wall is too far from the counter, the space by it is shown as a gap" (
  seed: u16,
  roughness: Roughness,
) {
  fitted_counter = fitted(rough_walls(seed, roughness))
  gaps = find_gaps(fitted_counter, 60)
  var rng = random.new(seed)
  for wall in fitted_counter.alcove.walls() {
    spot = wall.from.vector().mix(wall.to.vector(), 0.01 + 0.98 * rng.float())
    width =
      fitted_counter.edges().map(edge => edge.distance_to(spot)).min() else panic("it has edges")
    inward = (wall.from.vector() - wall.to.vector()).perpendicular().normalize_or_zero()
    is_shown = gaps.any(gap => is_inside(gap.shape, spot + inward.scale(3.0)))

    // A gap's ends are found to within a millimetre.
    if width > 71.0 {
      expect is_shown and gaps.any(gap => F64(gap.widest) > width - 6.0)
    }

    if width < 49.0 { expect not is_shown }
  }
}
