import ./survey { MarkC, Reading }

const marks = Marks {
  b: Point { x: 16_000, y: 0 },
  c: Point { x: 8000, y: -6000 },
  c_firmness: 960,
}

fn tapes_to(x: Int, y: Int, from: [Mark]) -> List<Tape> {
  from.map(mark => {
    start = marks.place(mark) else panic("there are three marks")
    Tape { mark, from: start, length: distance(start, Point { x, y }) }
  })
}

fn with_mark_c(from_a: Length, from_b: Length, side: Side) -> Survey {
  Survey { baseline: 16_000, mark_c: MarkC { from_a, from_b, side }, points: [] }
}

test "mark C is placed on the side that the survey gives" {
  expect place_marks(with_mark_c(10_000, 10_000, :near)) == marks
  expect place_marks(with_mark_c(10_000, 10_000, :far)).c == Point { x: 8000, y: 6000 }
}

test "mark C is refused if it's out of reach, on another mark or almost in line with them" {
  (from_a, from_b) = each((5000, 5000), (0, 16_000), (8010, 8010), (30_000, 1000))
  expect place_marks(with_mark_c(from_a, from_b, :near)) fails LooseMark {}
}

type Across = Int where -3000 <= it <= 19_000
type Depth = Int where -4000 <= it <= 15_000

test "three tapes find a point on either side of the marks" (x: Across, y: Depth) {
  fix = locate(tapes_to(x, y, Mark.all), none, 30)
  expect fix.doubt is none
  expect fix.places.all(place => distance(place, Point { x, y }) <= 5)
}

test "two tapes put a point behind A and B, unless it's said to be near" {
  tapes = tapes_to(8000, 6000, [:a, :b])
  expect locate(tapes, none, 30)
    == Fix { places: [Point { x: 8000, y: 6000 }], unchecked: [:a, :b], firmness: 960 }
  expect locate(tapes, :near, 30).places == [Point { x: 8000, y: -6000 }]
}

test "a point isn't guessed when both of its places are behind A and B" {
  point = Point { x: 10_000, y: 9000 }
  far_c = Point { x: 8000, y: 6000 }
  tapes = [
    Tape { mark: :b, from: marks.b, length: distance(marks.b, point) },
    Tape { mark: :c, from: far_c, length: distance(far_c, point) },
  ]
  expect locate(tapes, none, 30).doubt == :two_places
  expect distance(locate(tapes, :far, 30).places[0], point) <= 2
}

test "a point that's placed from mark C is fixed no more firmly than C is" {
  flat = place_marks(with_mark_c(8246, 8246, :near))
  point = WallPoint { number: 1, readings: [Reading { mark: :c, length: 0 }] }
  expect flat.c_firmness == 470 and flat.tapes(point)[0].firmness == 470

  square = tapes_to(0, -6000, [:a, :c]).map(tape => {
    Tape { ..tape, firmness: if tape.mark == :c { 470 } else { 1000 } }
  })

  expect locate(square, :near, 30).firmness == 470
}

test "a point may be a mark itself" {
  expect locate(tapes_to(16_000, 0, [:a, :b]), none, 30) == Fix { places: [marks.b] }
}

test "readings that can't fix a point say why" {
  expect locate(tapes_to(8000, 6000, [:a]), none, 30) == Fix { doubt: :too_few_readings }
  expect locate(tapes_to(8000, 500, [:a, :b]), none, 30).doubt == :flat_crossing
  short = tapes_to(8000, 0, [:a, :b]).map(tape => Tape { ..tape, length: 7000 })
  expect locate(short, none, 30) == Fix { doubt: :tapes_do_not_meet }
}

test "a reading is unchecked when the other two tapes lie along one line" {
  expect locate(tapes_to(20_000, 3000, Mark.all), none, 30).unchecked == [:a]
}
