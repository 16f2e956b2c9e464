import ./helpers { alcove_of, points }

fn drift_for(walls: [(Int, Int)]) -> Drift { best_drift(alcove_of(points(walls)), 30) }

test "the slide follows walls that lean the same way" {
  lean = each(-550, -37, 12, 250)
  expect drift_for([(0, 0), (lean, 1000), (1500 + lean, 1000), (1500, 0)]) == lean
}

test "the slide is square unless a slant gains something" {
  expect drift_for([(0, 0), (0, 600), (1500, 600), (1500, 0)]) == 0
  expect drift_for([(0, 0), (40, 600), (1480, 600), (1500, 0)]) == 0
  expect drift_for([(0, 0), (1, 600), (1501, 600), (1500, 0)]) == 0
}

test "the slide slants no more than it has to" {
  expect drift_for([(0, 0), (200, 1000), (1530, 1000), (1500, 0)]) == 30
}
