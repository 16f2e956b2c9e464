import ./helpers { Roughness, alcove_of, in_one_piece, points, rough_alcove }
import ./geometry { Point }
import ./survey { Front }
import ./overhang

fn whole_drift(alcove: Alcove) -> Drift { best_slides(alcove, [], 30).drifts[0] }

fn drift_for(walls: [(Int, Int)]) -> Drift { whole_drift(alcove_of(points(walls))) }

test "the slide follows walls that lean the same way" {
  lean = each(-550, -37, 12, 250)
  expect drift_for([(0, 0), (lean, 1000), (1500 + lean, 1000), (1500, 0)]) == lean
}

test "the slide is square unless a slant gains something" {
  expect drift_for([(0, 0), (0, 600), (1500, 600), (1500, 0)]) == 0
  expect drift_for([(0, 0), (40, 600), (1480, 600), (1500, 0)]) == 0
  expect drift_for([(0, 0), (1, 600), (1501, 600), (1500, 0)]) == 0
}

test "the slide slants no more than it has to" {
  expect drift_for([(0, 0), (200, 1000), (1530, 1000), (1500, 0)]) == 30
}

fn slides_for(walls: [(Int, Int)], joints: [Length]) -> Slides {
  best_slides(alcove_of(points(walls)), joints, 30)
}

fn walls_splayed_by(left: Int, right: Int) -> List<(Int, Int)> {
  [(0, 0), (-left, 1000), (1800 + right, 1000), (1800, 0)]
}

test "each end piece follows its own wall, and the last piece goes in square" {
  expect slides_for(walls_splayed_by(200, 130), [6000, 12_000])
    == Slides { lead: :left, drifts: [-200, 0, 130] }
}

test "of two pieces only the first can slant, and the right leads just if it gains more" {
  expect slides_for(walls_splayed_by(100, each(0, 100, 101)), [9000])
    == Slides { lead: :left, drifts: [-100, 0] }
  expect slides_for(walls_splayed_by(100, 103), [9000]) == Slides { lead: :right, drifts: [0, 103] }
}

// The pieces are 997 deep, so the middle one's place leaves room for a slant of just 100.
test "the second end slants only as far as it can without running into the first" {
  expect slides_for(walls_splayed_by(300, 200), [9000, 9997]).drifts == [-300, 0, 100]
  expect slides_for(walls_splayed_by(300, 200), [9000, 9996]).drifts == [-300, 0, 99]
  expect slides_for(walls_splayed_by(200, 300), [9000, 9997]).drifts == [-100, 0, 300]
}

// A steeper slant would gain area, but the right wall would take the back off the joint.
test "a slant doesn't shorten a joint" {
  expect slides_for(walls_splayed_by(300, 0), [16_970]) == Slides { lead: :left, drifts: [-100, 0] }
  expect slides_for(walls_splayed_by(0, 300), [1030]) == Slides { lead: :right, drifts: [0, 100] }
}

test "a joint may be just 1 mm shorter" {
  [square, within, over] = [6000, 5990, 5989].map(y => Piece {
    outline: points([(0, 0), (0, 600)]) + [Point { x: 5000, y }] + points([(500, 0)]),
    drift: 0,
  }) else panic("there are three")

  expect not shortens_a_joint(within, square, Section { right: 5000 })
  expect shortens_a_joint(over, square, Section { right: 5000 })
}

test "an end piece reaches in behind a jamb" {
  walls = points([(40, -200), (0, -200), (0, 0), (-60, 200), (-60, 600), (1500, 600), (1500, 0)])
  alcove = Alcove { ..alcove_of(walls), front: Front { left: 2, right: 6 } }
  fitted = counter.fit(alcove, [7000], best_slides(alcove, [7000], 30), 30)
  expect fitted.outline[0].x < 35 and bounds_of(fitted.outline).left < -550
}

// The casing's right side leans to the left by 200 in 1000.
test "a middle piece can slant across a later piece's place, but the last has none to cross" {
  walls = [
    (0, 0),
    (0, 1000),
    (300, 1000),
    (300, 500),
    (600, 500),
    (500, 1000),
    (1800, 1000),
    (1800, 0),
  ]
  expect slides_for(walls, [4000, 9000, 14_000]).drifts == [0, -200, 0, 0]
  expect slides_for(walls, [4000, 9000, 9997]).drifts == [0, -100, 0, 0]
  expect slides_for(walls, [4000, 9000]).drifts == [0, 0, 0]
}

// With an overhang of 103, the pieces are 1100 deep.
test "the second end slants only as far as it can without running into the first one's overhang" {
  alcove = Alcove { ..alcove_of(points(walls_splayed_by(300, 200))), overhang: 1030 }
  expect best_slides(alcove, [9000, 10_100], 30).drifts == [-300, 0, 100]
  expect best_slides(alcove, [9000, 10_099], 30).drifts == [-300, 0, 99]
}

// Leading with the right gains as much width as the jamb sticks out, and widens the overhang too.
test "the overhang doesn't count toward which end leads" {
  (jamb, lead) = each((8, End.left), (12, End.right))
  walls =
    points(walls_splayed_by(100, 100) + [(1800, -900)]) + [Point { x: 18_000 - jamb, y: -9000 }]
  alcove = Alcove { ..alcove_of(walls), front: Front { left: 0, right: 3 }, overhang: 5000 }
  expect best_slides(alcove, [9000], 30).lead == lead
}

test "a slant is given up if trimming for the overhang would leave nothing" {
  walls = points([(0, -100), (0, 0), (300, 600), (500, 600), (200, 0), (20, -360)])
  alcove = Alcove { ..alcove_of(walls), front: Front { left: 1, right: 4 } }
  expect whole_drift(alcove) == 500
  deep = Alcove { ..alcove, overhang: 3900 }
  expect in_one_piece(deep, 500) is none
  expect in_one_piece(deep, whole_drift(deep)) is not none
}

type ShortOverhang = Int where 1 <= it <= 400

test "an overhang doesn't change a whole counter's slant, nor its shape unless it meets a wall" (
  seed: u16,
  roughness: Roughness,
  length: ShortOverhang,
) {
  without_overhang = rough_alcove(seed, roughness)
  alcove = Alcove { ..without_overhang, overhang: length }
  drift = whole_drift(without_overhang)
  expect whole_drift(alcove) == drift

  before = in_one_piece(without_overhang, drift)?.outline else panic("it fits")
  ends = [before[0], before[before.size - 1]]
  is_unchanged = in_one_piece(alcove, drift)?.outline == overhang.run_on(before, length)
  expect is_unchanged == ends.all(end => overhang.end_is_clear(end.x, alcove, drift, 30))
}

type Shelf = Int where 200 <= it <= 900
type Splay = Int where 4 <= it <= 120
type Recess = Int where 0 <= it <= 20_000

// The recess is in the last 300 of the alcove. A splay of 4 gains about 2 mm of width.
test "an end piece follows its splayed wall, however deep a recess the other end has" (
  depth: Shelf,
  splay: Splay,
  recess: Recess,
  has_middle: Bool,
  is_mirrored: Bool,
) {
  back = depth + recess
  walls = [(0, 0), (-splay, depth), (1500, depth), (1500, back), (1800, back), (1800, 0)]
  joints: List<Length> = if has_middle { [7000, 11_000] } else { [9000] }
  outward = if is_mirrored {
    slides_for(walls.reversed().map(((x, y)) => (1800 - x, y)), joints).drifts[joints.size]
  } else {
    -slides_for(walls, joints).drifts[0]
  }

  expect (outward - splay * metre / depth).abs() <= 1
}

test "a whole counter follows leaning walls, though that costs it a deep, narrow recess" {
  slot = [(1500, 600), (1500, 2000), (1520, 2000), (1520, 600)]
  expect drift_for([(0, 0), (-120, 600)][..] + slot + [(1680, 600), (1800, 0)]) == -200
}

type Jamb = Int where 1 <= it <= 10

// One wall carries straight on for 40 into the room, and the other splays by enough more that
// either order gains about the same. Neither piece passes near the other.
test "trimming for an overhang changes neither the order nor any piece's slant" (
  jamb: Jamb,
  length: ShortOverhang,
  is_on_left: Bool,
) {
  splay = 25 * jamb
  for other in splay + 2 * jamb - 4..=splay + 2 * jamb + 4 {
    walls = if is_on_left {
      [(Int(jamb), -40)][..] + walls_splayed_by(splay, other) + [(1900, 0)]
    } else {
      [(-100, 0)][..] + walls_splayed_by(other, splay) + [(1800 - jamb, -40)]
    }

    without_overhang = Alcove { ..alcove_of(points(walls)), front: Front { left: 1, right: 4 } }
    expect best_slides(Alcove { ..without_overhang, overhang: length }, [9000], 30)
      == best_slides(without_overhang, [9000], 30)
  }
}
