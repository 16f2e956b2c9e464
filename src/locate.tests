import random
import vectors { vec2 }
import ./geometry { Vector }
import ./survey { MarkC, Reading }

const marks = Marks {
  b: Point { x: 16_000, y: 0 },
  c: Point { x: 8000, y: -6000 },
  c_firmness: 960,
}

fn tapes_to(x: Int, y: Int, from: [Mark]) -> List<Tape> {
  from.map(mark => {
    start = marks.place(mark) else panic("there are three marks")
    Tape { mark, from: start, length: distance(start, Point { x, y }) }
  })
}

fn with_mark_c(from_a: Length, from_b: Length, side: Side) -> Survey {
  Survey { baseline: 16_000, mark_c: MarkC { from_a, from_b, side }, points: [] }
}

test "mark C is placed on the side that the survey gives" {
  expect place_marks(with_mark_c(10_000, 10_000, :near)) == marks
  expect place_marks(with_mark_c(10_000, 10_000, :far)).c == Point { x: 8000, y: 6000 }
}

test "mark C is refused if it's out of reach, on another mark or almost in line with them" {
  (from_a, from_b) = each((5000, 5000), (0, 16_000), (8010, 8010), (30_000, 1000))
  expect place_marks(with_mark_c(from_a, from_b, :near))
    == Marks { b: marks.b, c: none, is_loose: true }
}

type Across = Int where -3000 <= it <= 19_000
type Depth = Int where -4000 <= it <= 15_000

test "three tapes find a point on either side of the marks" (x: Across, y: Depth) {
  fix = locate(tapes_to(x, y, Mark.all), if y < 0 { :near } else { none }, 30)
  expect fix.doubt is none
  expect fix.places.all(place => distance(place, Point { x, y }) <= 5)
}

test "with three tapes, no word is the same as far, apart from the reason" (
  x: Across,
  y: Depth,
  wrong: Mark,
  slip: u8,
  tolerance: u8,
) {
  var tapes = tapes_to(x, y, Mark.all)
  tapes[Int(wrong)].length += slip
  far = locate(tapes, :far, tolerance)
  expect locate(tapes, none, tolerance)
    == if far.doubt == :wrong_side { Fix { ..far, doubt: :in_front } } else { far }
}

test "a point with no word may be just the tolerance in front of A and B, and not a tenth more" {
  expect locate(tapes_to(0, -30, Mark.all), none, 30).doubt is none
  expect locate(tapes_to(0, -31, Mark.all), none, 30).doubt == :in_front
}

test "a point on a near mark C has to say near, if it has three readings" {
  expect locate(tapes_to(8000, -6000, Mark.all), none, 30).doubt == :in_front
  expect locate(tapes_to(8000, -6000, Mark.all), :near, 30).doubt is none
  expect locate(tapes_to(8000, -6000, [:a, :c]), none, 30).doubt is none
}

test "two tapes put a point behind A and B, unless it's said to be near" {
  tapes = tapes_to(8000, 6000, [:a, :b])
  expect locate(tapes, none, 30)
    == Fix { places: [Point { x: 8000, y: 6000 }], unchecked: [:a, :b], firmness: 960 }
  expect locate(tapes, :near, 30).places == [Point { x: 8000, y: -6000 }]
}

test "a point isn't guessed when both of its places are behind A and B" {
  point = Point { x: 10_000, y: 9000 }
  far_c = Point { x: 8000, y: 6000 }
  tapes = [
    Tape { mark: :b, from: marks.b, length: distance(marks.b, point) },
    Tape { mark: :c, from: far_c, length: distance(far_c, point) },
  ]
  expect locate(tapes, none, 30).doubt == :two_places
  expect distance(locate(tapes, :far, 30).places[0], point) <= 2
}

test "a point that's placed from mark C is fixed no more firmly than C is" {
  flat = place_marks(with_mark_c(8246, 8246, :near))
  point = WallPoint { number: 1, readings: [Reading { mark: :c, length: 0 }] }
  expect flat.c_firmness == 470 and flat.tapes(point)[0].firmness == 470

  at_right_angles = tapes_to(0, -6000, [:a, :c]).map(tape => {
    Tape { ..tape, firmness: if tape.mark == :c { 470 } else { 1000 } }
  })

  expect locate(at_right_angles, :near, 30).firmness == 470
}

test "a point may be a mark itself" {
  expect locate(tapes_to(16_000, 0, [:a, :b]), none, 30) == Fix { places: [marks.b] }
}

test "readings that can't fix a point say why" {
  expect locate(tapes_to(8000, 6000, [:a]), none, 30) == Fix { doubt: :too_few_readings }
  expect locate(tapes_to(8000, 500, [:a, :b]), none, 30).doubt == :flat_crossing
  short = tapes_to(8000, 0, [:a, :b]).map(tape => Tape { ..tape, length: 7000 })
  expect locate(short, none, 30) == Fix { doubt: :tapes_do_not_meet }
}

test "a reading is unchecked when the other two tapes lie along one line" {
  expect locate(tapes_to(20_000, 3000, Mark.all), none, 30).unchecked == [:a]
}

// A position in tenths, which is as often within 2 mm of 0 as anywhere in the range.
fn often_near_zero(edit rng: random.Rng, low: Int, high: Int) -> F64 {
  F64(if rng.below(2) == 0 { rng.below(41) - 20 } else { low + rng.below(high - low) })
}

fn to_the_millimetre(from: Vector, to: Vector) -> Length {
  10 * ((to - from).length() / 10.0).round().to_int_clamped(0, 100_000)
}

fn expect_no_mirror_image(edit rng: random.Rng) {
  c = vec2(often_near_zero(edit rng, -5000, 20_000), F64(6000 - 12_000 * rng.below(2)))
  spots = [vec2(0.0, 0.0), vec2(16_000.0, 0.0), c]
  truth = vec2(F64(rng.below(26_000) - 5000), often_near_zero(edit rng, -5000, 12_000))
  (from_a, from_b) = (to_the_millimetre(spots[0], c), to_the_millimetre(spots[1], c))
  placed = place_marks(with_mark_c(from_a, from_b, if c.y < 0.0 { :near } else { :far }))
  unused = rng.below(3)
  used = Mark.all.filter(mark => Int(mark) != unused)
  readings = used.map(mark => Reading { mark, length: to_the_millimetre(spots[Int(mark)], truth) })
  tapes = placed.tapes(WallPoint { number: 1, readings })

  start = spots[Int(used[0])]
  along = (spots[Int(used[1])] - start).normalize_or_zero()
  mirror = start + along.scale(2.0 * (truth - start).dot(along)) - (truth - start)

  // The crew may go by the line from A to B, or by which of the two places is nearer the room.
  by_line: Side? = if truth.y < 0.0 { :near } else { none }
  by_place: Side? = if truth.y < mirror.y { :near } else { :far }
  for side in [by_line, by_place] {
    fix = locate(tapes, side, rng.below(60))
    if fix.doubt is none { expect (fix.places[0].vector() - truth).length() < 100.0 }
  }
}

test "two right readings, from any two marks, never put a point on its mirror image" (seed: u32) {
  var rng = random.new(seed)
  for _ in 0..100 { expect_no_mirror_image(edit rng) }
}
