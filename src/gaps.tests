import random
import vectors { vec2 }
import ./alcove { Alcove }
import ./clearance { Drift }
import ./helpers { alcove_of, any_joints, in_pieces, is_inside, points, rough_alcove, rough_walls }
import ./survey { Front }

fn fitted(walls: [Point]) -> Counter { counter.fit(alcove_of(walls), 0, 30) else panic("it fits") }

test "a square alcove needs no filler, unless the clearance itself is too wide" {
  box = fitted(points([(0, 0), (0, 600), (1000, 600), (1000, 0)]))
  expect find_gaps(box, 60).is_empty()
  [gap] = find_gaps(box, 29) else panic("there's one gap, all the way round")
  expect gap.first == 1 and gap.last == 4 and gap.length == 22_000 and gap.widest == 42
}

test "each wall that falls away leaves a wedge" {
  walls = points([(0, 0), (-30, 600), (500, 600), (1060, 600), (1000, 0)])
  [left, right] = find_gaps(fitted(walls), 60) else panic("there are two gaps")
  expect (left.first, left.last, left.widest, left.widest_at) == (1, 3, 331, walls[1])
  expect (right.first, right.last, right.widest, right.widest_at) == (3, 5, 631, walls[3])
}

test "a wall in front of the counter isn't a gap" {
  expect find_gaps(fitted(points([(0, -80), (0, 600), (1000, 600), (1000, -80)])), 60).is_empty()
}

// The right wall's nearest spot on the counter is 40 mm behind the front edge.
test "a gap beside a slanted edge is shown right up to the front" {
  walls = points([(0, 0), (0, 600), (1000, 600), (1000, 0), (1000, -20), (900, -20)])
  alcove = Alcove { ..alcove_of(walls), front: Front { left: 0, right: 3 } }
  slanted = counter.fit(alcove, 500, 30) else panic("it fits")
  expect find_gaps(slanted, 60).any(gap => is_inside(gap.shape, vec2(9500.0, 50.0)))
}

type Roughness = Int where 0 <= it <= 600

test "wherever a wall is too far from the counter, the space by it is shown as a gap" (
  seed: u16,
  roughness: Roughness,
) {
  fitted_counter = fitted(rough_walls(seed, roughness))
  gaps = find_gaps(fitted_counter, 60)
  var rng = random.new(seed)
  for wall in fitted_counter.alcove.walls() {
    spot = wall.from.vector().mix(wall.to.vector(), 0.01 + 0.98 * rng.float())
    width =
      fitted_counter.edges().map(edge => edge.distance_to(spot)).min() else panic("it has edges")
    inward = (wall.from.vector() - wall.to.vector()).perpendicular().normalize_or_zero()
    is_shown = gaps.any(gap => is_inside(gap.shape, spot + inward.scale(3.0)))

    // A gap's ends are found to within a millimetre.
    if width > 71.0 {
      expect is_shown and gaps.any(gap => F64(gap.widest) > width - 6.0)
    }

    if width < 49.0 { expect not is_shown }
  }
}

fn width_at(spot: Vector, counter: Counter) -> F64 {
  edges = counter.pieces.flat_map(piece => piece.edges())
  edges.map(edge => edge.distance_to(spot)).min() else panic("it has edges")
}

type Filler = Int where 0 <= it <= 300

// Checks a spot near each wall, and one on it. A gap's ends are found to within a millimetre.
fn expect_gaps_are_shown(fitted_counter: Counter, filler: Length, seed: Int) {
  gaps = find_gaps(fitted_counter, filler)
  corners = fitted_counter.alcove.inner_posts().map(post => post.place)
  walls = geometry.segments(corners)
  var rng = random.new(seed)
  for i, wall in walls {
    on_wall = wall.from.vector().mix(wall.to.vector(), rng.float())
    width = width_at(on_wall, fitted_counter)
    if on_wall.y > 11.0 and width > F64(filler) + 11.0 {
      number = fitted_counter.alcove.inner_posts()[i].number
      expect gaps.any(gap => gap.first <= number < gap.last and F64(gap.widest) > width - 6.0)
    }

    spot = on_wall + vec2(rng.normal(), rng.normal()).scale(1000.0 * rng.float())
    is_open = spot.y > 11.0
      and is_inside(corners, spot)
      and not is_inside(fitted_counter.outline, spot)
      and walls.all(other => other.distance_to(spot) > 2.0)
    if is_open and width_at(spot, fitted_counter) > F64(filler) + 11.0 {
      expect gaps.any(gap => is_inside(gap.shape, spot))
    }
  }

  expect gaps.all(
    gap => gap.widest > filler
      and (width_at(gap.widest_at.vector(), fitted_counter) - F64(gap.widest)).abs() < 1.5
  )
}

test "with any slant, setback and jambs, the space that's too far from the counter is shown" (
  seed: u16,
  roughness: Roughness,
  drift: Drift,
  filler: Filler,
) {
  fitted_counter = counter.fit(rough_alcove(seed, roughness), drift, 30) else panic("it fits")
  expect_gaps_are_shown(fitted_counter, filler, seed)
}

type Corners = Int where 1 <= it <= 12

// The corners go round the middle of the opening at any distance, so the walls never cross.
fn bay(seed: u16, corners: Corners, setback: Int) -> List<Point> {
  var rng = random.new(seed)
  turns = List.filled_by(corners, _ => 3.1 * rng.float() + 0.02).sorted()
  between = turns.map(
    turn => nearest_point(vec2(-turn.cos(), turn.sin()).scale(500.0 + 9000.0 * rng.float()))
  )
  (points([(-500, 0)]) + between + points([(500, 0)])).map(corner => Point {
    x: corner.x,
    y: corner.y - setback,
  })
}

fn expect_bays_are_shown(seed: u16, corners: Corners, setback: Int, drift: Drift, filler: Filler) {
  if counter.fit(alcove_of(bay(seed, corners, setback)), drift, 30) is some(fitted_counter) {
    expect_gaps_are_shown(fitted_counter, filler, seed)
  }
}

test "the space behind piers and in recesses is shown" (
  seed: u16,
  corners: Corners,
  setback: Roughness,
  drift: Drift,
  filler: Filler,
) {
  expect_bays_are_shown(seed, corners, setback, drift, filler)
}

test "the space in front of a bay's slanted side is shown" {
  expect_bays_are_shown(2, 12, 510, 325, 0)
}

test "a gap that runs past a joint is still one gap" {
  walls = points([(0, 0), (0, 600), (1000, 600), (1000, 0)])
  jointed = in_pieces(alcove_of(walls), [3000, 7000]) else panic("it fits")
  [gap] = find_gaps(jointed, 29) else panic("there's one gap, all the way round")
  expect gap.first == 1 and gap.last == 4 and gap.length == 22_000 and gap.widest == 42
}

test "with joints, the space that's too far from every piece is shown" (
  seed: u16,
  roughness: Roughness,
  filler: Filler,
) {
  jointed = in_pieces(rough_alcove(seed, roughness), any_joints(seed, 2000, 14_000))
    else panic("the joints are well in")
  expect_gaps_are_shown(jointed, filler, seed)
}

fn expect_jointed_bays_are_shown(seed: u16, corners: Corners, setback: Int, filler: Filler) {
  walls = bay(seed, corners, setback).map(corner => Point { ..corner, x: corner.x + 5000 })
  if in_pieces(alcove_of(walls), any_joints(seed, 500, 9500)) is some(jointed) {
    expect_gaps_are_shown(jointed, filler, seed)
  }
}

test "with joints, the space behind piers and in recesses is shown" (
  seed: u16,
  corners: Corners,
  setback: Roughness,
  filler: Filler,
) {
  expect_jointed_bays_are_shown(seed, corners, setback, filler)
}

test "an overhang that meets no wall leaves the gaps as they were" (
  seed: u16,
  roughness: Roughness,
  drift: Drift,
  filler: Filler,
  overhang: Length,
) {
  [level, standing_out] = [0, overhang].map(length => {
    alcove = Alcove { ..alcove_of(rough_walls(seed, roughness)), overhang: length }
    find_gaps(counter.fit(alcove, drift, 30) else panic("it fits"), filler).map(gap => {
      var shape = gap.shape
      shape.dedup()
      Gap { ..gap, shape }
    })
  }) else panic("there are two")

  expect standing_out == level
}
