import vectors { vec2 }
import ./alcove { Alcove }
import ./helpers { alcove_of, in_one_piece, is_inside, points }
import ./survey { Front }

type Place = Int where -30 <= it <= 30
type Inside = Int where -99 <= it <= 99

test "thinning a shape changes nothing inside the window" (
  places: List<(Place, Place)>,
  x: Inside,
  y: Inside,
) {
  shape = places.map(((across, up)) => Point { x: 10 * across, y: 10 * up })
  window = Bounds { left: -100, right: 100, front: -100, back: 100 }
  spot = vec2(F64(x) + 0.123, F64(y) + 0.456)
  expect is_inside(thinned(shape, window), spot) == is_inside(shape, spot)
  if shape.size > 0 and is_to_one_side(shape, window) { expect not is_inside(shape, spot) }
}

fn polygons(drawing: Str, class: Str) -> List<List<Point>> {
  drawing.split_text("<polygon class='{class}' points='").list()[1..].map(rest => {
    rest.cut('\'').0.words().map(pair => {
      [x, y] = pair.split(',').filter_map(number => number.to_int()) else panic("it's a pair")
      Point { x, y: -y }
    })
  })
}

// A jamb leaves a gap of 43 mm down the left side. `outside` is the wall that leads to the jamb.
fn expect_gap_is_orange(outside: [Point]) {
  corners = outside + points([(40, 0), (0, 20), (0, 300), (160, 600), (1000, 600), (1000, 0)])
  front = Front { left: outside.size, right: corners.size - 1 }
  fitted = in_one_piece(Alcove { ..alcove_of(corners), front }, 0) else panic("it fits")
  view = View { origin: vec2(0.0, 0.0), scale: 1.0 }
  drawing =
    draw(fitted, fitted.pieces, gaps.find_gaps(fitted, 60), view, geometry.bounds_of(corners)).xml()

  spot = vec2(200.0, 1500.0)
  clip = polygons(drawing, "floor")[0]
  expect is_inside(clip, spot) and polygons(drawing, "filler").any(shape => is_inside(shape, spot))
}

test "a gap is shown beside a bent partition that was measured on both faces" {
  expect_gap_is_orange(points([(120, 600), (-40, 300), (-40, 0)]))
}

type Across = Int where -2000 <= it <= 2000
type Behind = Int where 700 <= it <= 2000

test "wherever the walls outside the alcove start, its gap is shown" (x: Across, y: Behind) {
  expect_gap_is_orange(points([(x, y), (-40, 700), (-40, 0)]))
}
