import ./helpers { points, square_outline }

test "two joints make three pieces, with no clearance between them" {
  (piece, left, right) = each((0, 3, 300), (1, 300, 700), (2, 700, 997))
  expect section_of(piece, [3000, 7000]).cut(square_outline, 0)
    == points([(left, 0), (left, 597), (right, 597), (right, 0)])
}

test "without joints, the outline stays whole" {
  expect section_of(0, []).cut(square_outline, 0) == square_outline
}

test "a section has no piece unless it has some of the front edge" {
  leaning = points([(0, 0), (120, 600), (1120, 600), (1000, 0)])
  expect Section { left: each(10_000, 10_500, 20_000) }.cut(leaning, 200) is none
  expect Section { right: each(0, 30) }.cut(square_outline, 0) is none
}

test "a joint in line with a step leaves no sliver on either piece" {
  stepped = points([(0, 0), (0, 400), (500, 400), (500, 600), (900, 600), (900, 0)])
  expect Section { right: 5000 }.cut(stepped, 0) == points([(0, 0), (0, 400), (500, 400), (500, 0)])
  expect Section { left: 5000 }.cut(stepped, 0)
    == points([(500, 0), (500, 600), (900, 600), (900, 0)])
}

test "a slanted notch across a joint bites into one piece, and cuts a corner off the other" {
  notched = points([
    (0, 0),
    (300, 600),
    (600, 600),
    (400, 200),
    (450, 200),
    (650, 600),
    (1300, 600),
    (1000, 0),
  ])
  left = Section { right: 5000 }.cut(notched, 500) else panic("it reaches the front")
  expect left == points([
    (0, 0),
    (300, 600),
    (500, 600),
    (500, 400),
    (400, 200),
    (450, 200),
    (500, 300),
    (500, 0),
  ])
  right = Section { left: 5000 }.cut(notched, 500) else panic("it reaches the front")
  expect right == points([(500, 0), (500, 300), (650, 600), (1300, 600), (1000, 0)])
  expect length_along(5000, left, :right) == 3000 and length_along(5000, right, :left) == 3000
}

test "a piece has no length along a joint that it misses at the front, or only touches there" {
  outline = each(
    points([(0, 0), (300, 600), (500, 600), (500, 200), (400, 0)]),
    points([(0, 0), (0, 600), (400, 600), (500, 0)]),
  )
  expect length_along(5000, outline, :right) == 0
}

test "the ends go in first, and then the others from the left" {
  expect fitting_order([], each(End.all)) == [0]
  expect fitting_order([10], :left) == [0, 1] and fitting_order([10], :right) == [1, 0]
  expect fitting_order([10, 20, 30], :left) == [0, 3, 1, 2]
  expect fitting_order([10, 20, 30], :right) == [3, 0, 1, 2]
}

test "joined pieces have one outline, with none of the edges that they share" {
  pieces = [(0, 600), (100, 600), (200, 400)].map(((x, depth)) => {
    points([(x, 0), (x, depth), (x + 100, depth), (x + 100, 0)])
  })

  expect joined(pieces)
    == points([(0, 0), (0, 600), (100, 600), (200, 600), (200, 400), (300, 400), (300, 0)])
}
