fn posts_at(places: [(Int, Int)]) -> List<Post> {
  List.filled_by(places.size, i => Post {
    number: i + 1,
    place: Point { x: places[i].0, y: places[i].1 },
  })
}

const whole = Front { left: 0, right: 3 }

test "the front points end up on a line along the x axis, however the marks lie" {
  tilted = posts_at([(100, 100), (-200, 500), (600, 1100), (900, 700)])
  expect rebuild(tilted, whole, 0).posts == posts_at([(0, 0), (0, 500), (1000, 500), (1000, 0)])
  expect rebuild(tilted, whole, 30).posts
    == posts_at([(0, -30), (0, 470), (1000, 470), (1000, -30)])
}

test "points in front of the opening stay walls" {
  posts = posts_at([(50, -200), (0, 0), (0, 500), (1000, 500), (1000, 0)])
  expect rebuild(posts, Front { left: 1, right: 4 }, 0).posts == posts
}

test "points that make no alcove are refused" {
  expect rebuild(posts_at([(0, 0), (0, 500), (900, 500), (0, 0)]), whole, 0) fails :no_opening
  expect rebuild(posts_at([(900, 0), (900, 500), (0, 500), (0, 0)]), whole, 0) fails :inside_out
  expect rebuild(posts_at([(0, 0), (900, 500), (0, 500), (900, 0)]), whole, 0) fails :walls_cross(
    1,
    3,
  )
}

test "the shortest and the longest fronts are turned exactly" {
  short = posts_at([(0, 0), (-800_000, 600_000), (3, 4)])
  expect rebuild(short, Front { left: 0, right: 2 }, 0).posts
    == posts_at([(0, 0), (0, 1_000_000), (5, 0)])

  long = posts_at([(-1_200_000, -1_600_000), (-800_000, 600_000), (1_200_000, 1_600_000)])
  expect rebuild(long, Front { left: 0, right: 2 }, 0).posts
    == posts_at([(0, 0), (2_000_000, 1_000_000), (4_000_000, 0)])
}
