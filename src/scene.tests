import vectors { vec2 }
import ./helpers { is_inside }

type Place = Int where -30 <= it <= 30
type Inside = Int where -99 <= it <= 99

test "thinning a shape changes nothing inside the window" (
  places: List<(Place, Place)>,
  x: Inside,
  y: Inside,
) {
  shape = places.map(((across, up)) => Point { x: 10 * across, y: 10 * up })
  window = Bounds { left: -100, right: 100, front: -100, back: 100 }
  spot = vec2(F64(x) + 0.123, F64(y) + 0.456)
  expect is_inside(thinned(shape, window), spot) == is_inside(shape, spot)
  if shape.size > 0 and is_to_one_side(shape, window) { expect not is_inside(shape, spot) }
}
