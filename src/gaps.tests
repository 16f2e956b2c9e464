import random
import vectors { vec2 }
import ./alcove { Alcove }
import ./clearance { Drift }
import ./geometry { Segment, Vector }
import ./helpers {
  Overhang, Roughness, alcove_of, any_joints, in_one_piece, in_pieces, is_inside, points,
  rough_alcove, rough_walls, square_walls,
}
import ./survey { Front }

type Filler = Int where 0 <= it <= 300
type WideFiller = Int where 0 <= it <= 1500
type Corners = Int where 1 <= it <= 12
type Setback = Int where 0 <= it <= 600

fn fitted(walls: [Point]) -> Counter { in_one_piece(alcove_of(walls), 0) else panic("it fits") }

// A slow model of the measuring.

fn width_at(spot: Vector, counter: Counter) -> F64 {
  edges = counter.pieces.flat_map(piece => piece.edges())
  edges.map(edge => edge.distance_to(spot)).min() else panic("it has edges")
}

fn crosses(wall: Segment, from: Vector, to: Vector) -> Bool {
  (a, b) = (wall.from.vector(), wall.to.vector())
  (to - from).cross(a - from) * (to - from).cross(b - from) <= 0.0
    and (b - a).cross(from - a) * (b - a).cross(to - a) < 0.0
}

// The shortest straight tape from a spot to any piece that goes through no wall. Such a tape either
// takes the shortest way to an edge, or just grazes a corner of the walls.
fn width_across(spot: Vector, counter: Counter) -> F64? {
  (walls, edges) = (counter.alcove.walls(), counter.pieces.flat_map(piece => piece.edges()))
  var ends = edges.map(edge => edge.nearest_to(spot))
  nearest = ends.min_by(end => (end - spot).length()) else panic("it has edges")
  if walls.all(wall => not crosses(wall, spot, nearest)) { return (nearest - spot).length() }
  for corner in counter.alcove.corners() {
    for turn in [-1e-9, 1e-9] {
      way = (corner.vector() - spot).rotate(vec2(1.0, turn))
      for edge in edges {
        (a, b) = (edge.from.vector(), edge.to.vector())
        share = way.cross(spot - a) / way.cross(b - a)
        if 0.0 <= share <= 1.0 { ends.push(a.mix(b, share)) }
      }
    }
  }

  ends.sort_by(end => (end - spot).length_squared())
  ((try ends.first_where(end => walls.all(wall => not crosses(wall, spot, end)))) - spot).length()
}

// `number` is that of the point before it.
data ModelSpot { number: Number, at: Vector, width: F64 }

// Measures every millimetre of a wall, from a hair inside the alcove.
fn model_spots(wall: Segment, number: Number, counter: Counter, filler: Length) -> List<ModelSpot> {
  (start, end) = (wall.from.vector(), wall.to.vector())
  (length, way) = ((end - start).length(), (end - start).normalize() else return [])
  steps = (length / 10.0).to_int_clamped() + 1
  List.filled_by(steps + 1, i => {
    share = F64(i) / F64(steps)
    inside = start
      + way.scale((share * length).clamp(0.01, length - 0.01))
      - way.perpendicular().scale(1e-5)
    width = width_across(inside, counter) else max(width_at(inside, counter), F64(filler + 1))
    ModelSpot { number, at: start.mix(end, share), width }
  })
}

fn length_over(width: F64, spots: [ModelSpot]) -> F64 {
  var length = 0.0
  for i in 1..spots.size {
    (from, to) = (spots[i - 1], spots[i])
    if from.number == to.number and min(from.width, to.width) > width {
      length += (to.at - from.at).length()
    }
  }

  length
}

// The gaps are as wide and as long as these spots make them, and no more, but for rounding.
fn expect_full_size(gaps: [Gap], spots: [ModelSpot], filler: Length) {
  (surely, maybe) = (F64(filler) + 0.6, F64(filler) + 0.4)
  for spot in spots.filter(spot => spot.width > surely) {
    expect gaps.any(
      gap => gap.first <= spot.number < gap.last and F64(gap.widest) > spot.width - 1.0
    )
  }

  for gap in gaps {
    expect gap.widest > filler and spots.any(spot => {
      (spot.at - gap.widest_at.vector()).length() < 1.0
        and (spot.width - F64(gap.widest)).abs() < 1.0
    })
  }

  (listed, rounding) = (F64(gaps.sum(gap => gap.length)), F64(gaps.size))
  expect length_over(surely, spots) - rounding <= listed <= length_over(maybe, spots) + rounding
}

// Checks spots near each wall, one on it, and each gap's size. A gap's ends are found to within a
// millimetre.
fn expect_gaps_are_shown(fitted_counter: Counter, filler: Length, seed: Int) {
  gaps = find_gaps(fitted_counter, filler)
  corners = fitted_counter.alcove.inner_posts().map(post => post.place)
  walls = geometry.segments(corners)
  var rng = random.new(seed), spots = List<ModelSpot>()
  for i, wall in walls {
    number = fitted_counter.alcove.inner_posts()[i].number
    spots.append(model_spots(wall, number, fitted_counter, filler))
    on_wall = wall.from.vector().mix(wall.to.vector(), rng.float())
    width = width_at(on_wall, fitted_counter)
    if on_wall.y > 11.0 and width > F64(filler) + 11.0 {
      expect gaps.any(gap => gap.first <= number < gap.last and F64(gap.widest) > width - 6.0)
    }

    for _ in 0..20 {
      spot = on_wall + vec2(rng.normal(), rng.normal()).scale(1000.0 * rng.float())
      is_open = spot.y > 11.0
        and is_inside(corners, spot)
        and not is_inside(fitted_counter.outline, spot)
        and walls.all(other => other.distance_to(spot) > 2.0)
      if is_open and (width_across(spot, fitted_counter) else F64.infinity()) > F64(filler) + 11.0 {
        expect gaps.any(gap => is_inside(gap.shape, spot))
      }
    }
  }

  expect_full_size(gaps, spots.filter(spot => spot.at.y >= 0.0), filler)
}

// Plain and rough walls.

test "a square alcove needs no filler, unless the clearance itself is too wide" {
  snug = fitted(square_walls)
  expect find_gaps(snug, 60).is_empty()
  [gap] = find_gaps(snug, 29) else panic("there's one gap, all the way round")
  expect gap.first == 1 and gap.last == 4 and gap.length == 22_000 and gap.widest == 42
}

test "each wall that falls away leaves a wedge" {
  walls = points([(0, 0), (-30, 600), (500, 600), (1060, 600), (1000, 0)])
  [left, right] = find_gaps(fitted(walls), 60) else panic("there are two gaps")
  expect (left.first, left.last, left.widest, left.widest_at) == (1, 3, 331, walls[1])
  expect (right.first, right.last, right.widest, right.widest_at) == (3, 5, 631, walls[3])
}

test "a wall in front of the counter isn't a gap" {
  expect find_gaps(fitted(points([(0, -80), (0, 600), (1000, 600), (1000, -80)])), 60).is_empty()
}

test "measuring a corner twice doesn't divide a gap" {
  walls = points([(0, 0), (-30, 600), (-30, 600), (1000, 600), (1000, 0)])
  expect find_gaps(fitted(walls), 60).map(gap => (gap.first, gap.last, gap.widest)) == [(1, 4, 331)]
}

// The right wall's nearest spot on the counter is 40 mm behind the front edge.
test "a gap beside a slanted edge is shown right up to the front" {
  walls = points([(0, 0), (0, 600), (1000, 600), (1000, 0), (1000, -20), (900, -20)])
  alcove = Alcove { ..alcove_of(walls), front: Front { left: 0, right: 3 } }
  slanted = in_one_piece(alcove, 500) else panic("it fits")
  expect find_gaps(slanted, 60).any(gap => is_inside(gap.shape, vec2(9500.0, 50.0)))
}

test "a gap that runs past a joint is still one gap" {
  jointed = in_pieces(alcove_of(square_walls), [3000, 7000]) else panic("it fits")
  [gap] = find_gaps(jointed, 29) else panic("there's one gap, all the way round")
  expect gap.first == 1 and gap.last == 4 and gap.length == 22_000 and gap.widest == 42
}

test "wherever a wall is too far from the counter, the space by it is shown as a gap" (
  seed: u16,
  roughness: Roughness,
) {
  fitted_counter = fitted(rough_walls(seed, roughness))
  gaps = find_gaps(fitted_counter, 60)
  var rng = random.new(seed)
  for wall in fitted_counter.alcove.walls() {
    spot = wall.from.vector().mix(wall.to.vector(), 0.01 + 0.98 * rng.float())
    width =
      fitted_counter.edges().map(edge => edge.distance_to(spot)).min() else panic("it has edges")
    inward = (wall.from.vector() - wall.to.vector()).perpendicular().normalize_or_zero()
    is_shown = gaps.any(gap => is_inside(gap.shape, spot + inward.scale(3.0)))

    // A gap's ends are found to within a millimetre.
    if width > 71.0 {
      expect is_shown and gaps.any(gap => F64(gap.widest) > width - 6.0)
    }

    if width < 49.0 { expect not is_shown }
  }
}

test "with any slant, setback and jambs, the space that's too far from the counter is shown" (
  seed: u16,
  roughness: Roughness,
  drift: Drift,
  filler: Filler,
) {
  fitted_counter = in_one_piece(rough_alcove(seed, roughness), drift) else panic("it fits")
  expect_gaps_are_shown(fitted_counter, filler, seed)
}

test "with joints, the space that's too far from every piece is shown" (
  seed: u16,
  roughness: Roughness,
  filler: Filler,
) {
  jointed = in_pieces(rough_alcove(seed, roughness), any_joints(seed, 2000, 14_000))
    else panic("the joints are well in")
  expect_gaps_are_shown(jointed, filler, seed)
}

// Walls that hide some of the counter.

// The corners go round the middle of the opening at any distance, so the walls never cross.
fn bay(seed: u16, corners: Corners, setback: Int) -> List<Point> {
  var rng = random.new(seed)
  turns = List.filled_by(corners, _ => 3.1 * rng.float() + 0.02).sorted()
  between = turns.map(
    turn => nearest_point(vec2(-turn.cos(), turn.sin()).scale(500.0 + 9000.0 * rng.float()))
  )
  (points([(-500, 0)]) + between + points([(500, 0)])).map(corner => Point {
    x: corner.x,
    y: corner.y - setback,
  })
}

fn expect_bays_are_shown(seed: u16, corners: Corners, setback: Int, drift: Drift, filler: Filler) {
  if in_one_piece(alcove_of(bay(seed, corners, setback)), drift) is some(fitted_counter) {
    expect_gaps_are_shown(fitted_counter, filler, seed)
  }
}

fn expect_jointed_bays_are_shown(seed: u16, corners: Corners, setback: Int, filler: Filler) {
  walls = bay(seed, corners, setback).map(corner => Point { ..corner, x: corner.x + 5000 })
  if in_pieces(alcove_of(walls), any_joints(seed, 500, 9500)) is some(jointed) {
    expect_gaps_are_shown(jointed, filler, seed)
  }
}

test "the space behind piers and in recesses is shown" (
  seed: u16,
  corners: Corners,
  setback: Setback,
  drift: Drift,
  filler: Filler,
) {
  expect_bays_are_shown(seed, corners, setback, drift, filler)
}

test "with joints, the space behind piers and in recesses is shown" (
  seed: u16,
  corners: Corners,
  setback: Setback,
  filler: Filler,
) {
  expect_jointed_bays_are_shown(seed, corners, setback, filler)
}

test "the space in front of a bay's slanted side is shown" {
  expect_bays_are_shown(2, 12, 510, 325, 0)
}

// An alcove that may lean, with a panel up to 20 mm thick that stands out from its back wall. The
// panel may have no thickness at all, and may turn to the right at its end.
fn panelled(seed: u16) -> List<Point> {
  var rng = random.new(seed)
  (lean, skew) = (rng.below(3001) - 1500, rng.below(2) * (rng.below(2001) - 1000))
  (thick, foot) = (rng.below(3) * rng.below(101), rng.below(2) * (300 + rng.below(1500)))
  (x, y) = (5000 + skew, 100 + rng.below(4000))
  end: List<(Int, Int)> = if foot == 0 {
    [(x + thick, y)]
  } else {
    [(x + foot, y), (x + foot, y + thick), (x + thick, y + thick)]
  }

  corners = [(0, 0), (lean, 6000), (5000, 6000), (x, y)][..]
    + end
    + [(5000 + thick, 6000), (10_000 + lean, 6000), (10_000, 0)]
  corners.map(((across, up)) => Point { x: across, y: up })
}

test "beside any panel, each gap is shown at its full width and length" (
  seed: u16,
  drift: Drift,
  filler: WideFiller,
  has_joints: Bool,
) {
  alcove = alcove_of(panelled(seed))
  made = if has_joints {
    in_pieces(alcove, any_joints(seed, 500, 9500))
  } else {
    in_one_piece(alcove, drift)
  }

  expect_gaps_are_shown(made else panic("the panel stops short of the front"), filler, seed)
}

// The pocket is 100 by 300, behind a lining 10 thick. Its mouth is 10 wide, and 3 from the counter.
// The longest tape through that mouth runs at almost 45°, across 113.
const pocket = points([
  (0, 0),
  (0, 400),
  (-10, 400),
  (-10, 110),
  (-110, 110),
  (-110, 410),
  (0, 410),
  (0, 600),
  (1000, 600),
  (1000, 0),
])

test "a spot that's hidden from the whole counter is in a gap, whatever the filler" {
  (filler, width) = each((60, 1595), (5000, 5001))
  [gap] = find_gaps(fitted(pocket), filler) else panic("the pocket is one gap")
  expect gap.widest == width and is_inside(gap.shape, vec2(-600.0, 1500.0))
}

test "where a wall turns away from the counter, the orange reaches back to the turn" {
  walls = [
    (0, 0),
    (-556, 171),
    (-378, 340),
    (-9, 715),
    (1341, 4176),
    (200, 4953),
    (5427, 4287),
    (6963, 3979),
    (6728, 4025),
    (5927, 3112),
    (3383, 1913),
    (1716, 2382),
    (274, 433),
    (2559, 4075),
    (-31, 138),
    (5436, 1797),
    (6000, 0),
  ].map(((x, y)) => Point { x, y })
  expect_gaps_are_shown(in_one_piece(alcove_of(walls), -307) else panic("it fits"), 849, 4313)
}

// Walls beside an overhang.

test "an overhang that meets no wall leaves the gaps as they were" (
  seed: u16,
  roughness: Roughness,
  drift: Drift,
  filler: Filler,
  overhang: Length,
) {
  [without_overhang, standing_out] = [0, overhang].map(length => {
    alcove = Alcove { ..alcove_of(rough_walls(seed, roughness)), overhang: length }
    find_gaps(in_one_piece(alcove, drift) else panic("it fits"), filler).map(gap => {
      var shape = gap.shape
      shape.dedup()
      Gap { ..gap, shape }
    })
  }) else panic("there are two")

  expect standing_out == without_overhang
}

// Each gap's points, width and length, with an overhang of 30.
fn gaps_by_overhang(walls: [Point], left: Size) -> List<(Int, Int, Int, Int)> {
  front = Front { left, right: walls.size - 1 }
  alcove = Alcove { ..alcove_of(walls), front, overhang: 300 }
  find_gaps(in_one_piece(alcove, 0) else panic("it fits"), 60)
    .map(gap => (Int(gap.first), Int(gap.last), gap.widest, gap.length))
}

test "beside an overhang, a wall at 45° has a gap, and one that faces the room more has none" {
  expect gaps_by_overhang(points([(-120, -100), (-20, 0)]) + square_walls, 2) == [(1, 2, 530, 424)]
  expect gaps_by_overhang(points([(-121, -100), (-20, 0)]) + square_walls, 2).is_empty()
}

test "a wall has no gap if it faces away from the overhang, or is only level with it at one end" {
  outside: List<(Int, Int)> = each(
    [(-20, 600), (-20, -90), (0, -90)],
    [(-50, -90), (-50, -30), (0, -30)],
    [(-900, 0), (-900, 600), (-20, 0)],
  )
  expect gaps_by_overhang(points(outside) + square_walls, 3).is_empty()
}

// The pier's right face falls back by 10 from its end, which is 100 out into the room.
test "a wall between the front points has a gap beside the overhang too" {
  walls = [(0, 0), (0, 600), (200, 600), (300, -100), (290, 0), (290, 600), (1000, 600), (1000, 0)]
  expect gaps_by_overhang(points(walls), 0).last() == (4, 7, 133, 6371)
}

// From one to four walls that zigzag out into the room from a left front point at the origin. The
// furthest out comes first.
fn any_reveal(edit rng: random.Rng) -> List<Point> {
  var y = 0
  List
    .filled_by(1 + rng.below(4), i => {
      y -= if i % 2 == 0 { rng.below(2) * rng.below(600) } else { 1 + rng.below(600) }
      Point { x: 200 - rng.below(1000), y }
    })
    .reversed()
}

// Whether this wall faces the counter's end at least as much as it faces the room.
fn faces_its_end(wall: Segment) -> Bool {
  facing = (wall.from.vector() - wall.to.vector()).perpendicular()
  facing.dot(vec2(if wall.from.x < 8000 { 1.0 } else { -1.0 }, 0.0)) >= facing.dot(vec2(0.0, -1.0))
}

// A shape's corners are rounded to a tenth, so this looks just in front of a spot, and just behind.
fn sides_inside(gap: Gap, spot: Vector) -> Int {
  [-0.51, 0.51].count(behind => is_inside(gap.shape, spot + vec2(0.0, behind)))
}

fn expect_reveals_are_shown(seed: u16, drift: Drift, filler: Filler, overhang: Overhang) {
  var rng = random.new(seed)
  left = any_reveal(edit rng)
  right = any_reveal(edit rng).reversed().map(corner => Point { ..corner, x: 16_000 - corner.x })
  corners = left + rough_walls(seed, 300) + right
  front = Front { left: left.size, right: corners.size - right.size - 1 }
  alcove = Alcove { ..alcove_of(corners), front, overhang }
  made = in_one_piece(alcove, drift) else panic("it fits")
  gaps = find_gaps(made, filler)
  expect gaps.all(gap => gap.shape.all(corner => corner.y >= -overhang))
  for i, wall in alcove.walls() {
    if front.left <= i < front.right { continue }
    along = gaps.filter(gap => gap.first <= i + 1 < gap.last)
    (near, far) = (min(wall.from.y, wall.to.y), max(wall.from.y, wall.to.y))
    if overhang == 0 or far < -overhang or not faces_its_end(wall) {
      expect along.is_empty() or wall.from == wall.to
      continue
    }

    // Stay clear of where the shapes were rounded.
    for y in max(near, -overhang) + 2..far - 1 by 7 {
      spot = wall.from.vector()
        .mix(wall.to.vector(), F64(y - wall.from.y) / F64(wall.to.y - wall.from.y))
      end = vec2(
        F64(made.outline[if i < front.left { 0 } else { made.outline.size - 1 }].x),
        spot.y,
      )
      width = width_across(spot.mix(end, 1e-6), made) else panic("it's straight across")
      if width > F64(filler) + 11.0 {
        expect along.any(
          gap => F64(gap.widest) > width - 11.0
            and [0.1, 0.5, 0.9].all(share => sides_inside(gap, spot.mix(end, share)) > 0)
        )
      }

      if width < F64(filler) - 11.0 {
        expect gaps.all(gap => sides_inside(gap, spot.mix(end, 0.5)) < 2)
      }
    }
  }
}

test "beside any overhang, the space by each wall that faces its end is shown, and no other" (
  seed: u16,
  drift: Drift,
  filler: Filler,
  overhang: Overhang,
) {
  expect_reveals_are_shown(seed, drift, filler, overhang)
}

test "a gap is shown along a jamb that's almost level with the front" {
  expect_reveals_are_shown(65_286, 0, 240, 5)
}
