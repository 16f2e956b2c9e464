import ./helpers { alcove_of, points, square_outline }
import ./survey { Front }

fn trimmed(walls: [(Int, Int)], drift: Drift = 0) -> List<Point>? {
  simplified(try largest_outline(alcove_of(points(walls)), drift, 30))
}

test "a square alcove loses just the margin" {
  expect trimmed([(0, 0), (0, 300), (0, 600), (400, 600), (1000, 600), (1000, 0)]) == square_outline
}

test "an alcove that widens is trimmed to its opening" {
  expect trimmed([(0, 0), (-40, 600), (1050, 600), (1000, 0)]) == square_outline
}

test "a bulge in a side wall trims all that's behind it" {
  expect trimmed([
    (0, 0),
    (0, 200),
    (50, 200),
    (50, 300),
    (0, 300),
    (0, 600),
    (1000, 600),
    (1000, 0),
  ]) == points([(3, 0), (3, 197), (53, 197), (53, 597), (997, 597), (997, 0)])
}

test "a jamb in front of the counter trims its whole side" {
  walls = points([(20, -100), (0, -100), (0, 0), (0, 600), (1000, 600), (1000, 0)])
  alcove = Alcove { ..alcove_of(walls), front: Front { left: 2, right: 5 } }
  expect largest_outline(alcove, 0, 30).map(outline => simplified(outline))
    == points([(23, 0), (23, 597), (997, 597), (997, 0)])
}

test "a slanted slide follows leaning walls" {
  outline = trimmed([(0, 0), (60, 600), (1060, 600), (1000, 0)], 100) else panic("it fits")
  expect outline.map(corner => (corner.x, corner.y))
    == [(30, 0), (627, 5970), (10_567, 5970), (9970, 0)]
}

test "a pier that reaches the front leaves the larger side" {
  expect trimmed([
    (0, 0),
    (0, 600),
    (200, 600),
    (200, 0),
    (300, 0),
    (300, 600),
    (1000, 600),
    (1000, 0),
  ]) == points([(303, 0), (303, 597), (997, 597), (997, 0)])
}

test "nothing fits where the margin takes all the room" {
  expect trimmed([(0, 0), (0, 600), (6, 600), (6, 0)]) is none
  expect trimmed([(0, 0), (0, 3), (600, 3), (600, 0)]) is none
}
