import ./helpers { points }

test "a square end just gets longer, and any other gets a corner" {
  expect run_on(points([(0, 0), (0, 600), (900, 600), (800, 0)]), 300)
    == points([(0, -30), (0, 600), (900, 600), (800, 0), (800, -30)])
  expect run_on(points([(0, 0), (800, 600), (800, 0)]), 300)
    == points([(0, -30), (0, 0), (800, 600), (800, -30)])
}
