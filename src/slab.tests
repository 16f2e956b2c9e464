import ./helpers { points }

test "exactly the slab's size passes, and the leftmost piece that's larger is named" {
  // The second piece is 900 along the front, and 1000 overall.
  pieces = [
    Piece { outline: points([(0, 0), (0, 500), (800, 500), (800, 0)]), drift: 0 },
    Piece { outline: points([(800, 0), (800, 500), (1800, 600), (1700, 0)]), drift: 200 },
  ]
  (width, depth, too_large) = each(
    (10_000, 6000, none),
    (9999, 6000, some(1)),
    (10_000, 5999, some(1)),
    (7999, 6000, some(0)),
    (6000, 10_000, some(0)),
  )
  expect first_oversize(pieces, Slab { width, depth })?.piece == too_large
}
