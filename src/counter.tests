import random
import vectors { vec2 }
import ./geometry { Vector }
import ./helpers {
  Overhang, Roughness, alcove_of, any_joints, in_one_piece, in_pieces, is_inside, points,
  rough_alcove, rough_walls,
}
import ./slide
import ./survey { Front }

test "the check refuses an outline that's too deep, too wide or caught on the way in" {
  alcove = alcove_of(points([(0, 0), (-50, 600), (1000, 600), (1000, 0)]))
  expect slides_in(points([(3, 0), (3, 597), (997, 597), (997, 0)]), alcove, 0, 30)
  wrong = each(
    points([(3, 0), (3, 598), (997, 597), (997, 0)]),
    points([(3, 0), (3, 597), (997, 597), (998, 0)]),
    points([(3, 0), (-40, 590), (997, 597), (997, 0)]),
    points([(-500, 0), (-500, 900), (1500, 900), (1500, 0)]),
  )
  expect not slides_in(wrong, alcove, 0, 30)
}

// The closest that a spot on the counter comes to a wall on its way out, in steps of 2 mm.
fn closest_on_way_out(spot: Vector, walls: [Segment], drift: Drift) -> F64 {
  step = vec2(F64(drift), 1000.0).normalize_or_zero().scale(20.0)
  var closest = F64.infinity(), at = spot
  while at.y > -2000.0 {
    for wall in walls { closest = min(closest, wall.distance_to(at)) }
    at -= step
  }

  closest
}

type Slant = Int where -200 <= it <= 200

test "the counter covers the spots that can get in, and no others" (
  seed: u16,
  roughness: Roughness,
  drift: Slant,
  has_jambs: Bool,
) {
  alcove = if has_jambs {
    rough_alcove(seed, roughness)
  } else {
    alcove_of(rough_walls(seed, roughness))
  }

  counter = in_one_piece(alcove, drift) else panic("there's plenty of room")
  var rng = random.new(seed)
  for wall in alcove.walls() {
    near_wall = wall.from.vector().mix(wall.to.vector(), rng.float())
    spot = near_wall + vec2(rng.normal(), rng.normal()).scale(100.0)
    if spot.y <= 0.0 { continue }
    closest = closest_on_way_out(spot, alcove.walls(), drift)
    if is_inside(counter.outline, spot) {
      expect closest >= 30.0
    } else {
      // The margin is widest at a corner, where it's about 1.6 times the clearance.
      expect closest < 60.0 or not is_inside(alcove.corners(), spot)
    }
  }
}

test "there's room wherever a block goes in with space to spare" {
  (walls, drift, is_roomy) = each(
    (points([(0, 0), (0, 61), (150, 61), (150, 0)]), 0, true),
    (points([(0, 0), (0, 60), (150, 60), (150, 0)]), 0, false),
    (points([(0, 0), (0, 600), (70, 600), (70, 0)]), 0, false),
    (points([(0, 0), (200, 300), (400, 0)]), -300, true),
    (points([(0, -500), (300, 100), (500, 100), (200, -500)]), 500, true),
    (points([(0, -500), (300, 100), (500, 100), (200, -500)]), 0, false),
    (points([(0, -700), (0, -100), (900, -100), (900, -700)]), 600, false),
  )
  expect has_room(alcove_of(walls), drift, 30) == is_roomy
}

type Place = Int where -60 <= it <= 60
type Scale = Int where 1 <= it <= 30_000
type Margin = Int where 1 <= it <= 300

test "any walls at all give a counter or none, and never a failed check" (
  places: List<(Place, Place)>,
  scale: Scale,
  drift: Drift,
  clearance: Margin,
) {
  between = places.map(((x, y)) => Point { x: x * scale, y: (y + 50) * scale })
  walls = [Point { x: -50 * scale, y: 0 }] + between + [Point { x: 50 * scale, y: 0 }]
  if in_one_piece(alcove_of(walls), drift, clearance) is some(counter) {
    expect counter.outline.size >= 3 and counter.outline.all(corner => corner.y >= 0)
    expect counter.outline.first()?.y == 0 and counter.outline.last()?.y == 0
  }
}

const splayed_walls = points([(0, 0), (-120, 600), (1920, 600), (1800, 0)])

test "each piece is trimmed for its own slant" {
  slides = Slides { lead: :right, drifts: [-200, 0, 200] }
  counter = fit(alcove_of(splayed_walls), [6000, 12_000], slides, 30)
  expect counter.order == [2, 0, 1]
  expect counter.pieces[1].outline == points([(600, 0), (600, 597), (1200, 597), (1200, 0)])
  expect counter.outline.map(corner => corner.x) == [31, -1163, 6000, 12_000, 19_163, 17_969]
}

fn open_joint(walls: [Point], joints: [Length]) -> Length? {
  slides = Slides { lead: :left, drifts: List.filled(joints.size + 1, 0) }
  _ = fit(alcove_of(walls), joints, slides, 30) catch :open_joint(joint) { return joint }
  none
}

test "the leftmost joint that isn't reached from both sides is named" {
  expect open_joint(splayed_walls, [31, 32, 17_969]) is none
  expect open_joint(splayed_walls, [30, 9000, 17_970]) == 30
  expect open_joint(splayed_walls, [9000, 17_970, 18_500]) == 17_970
}

test "beside a pier that reaches the front, the joints divide the larger side" {
  walls = points([(0, 0), (0, 600), (200, 600), (250, 0), (300, 600), (1000, 600), (1000, 0)])
  expect open_joint(walls, [3500]) is none
  joint = each(1000, 2500)
  expect open_joint(walls, [joint, 3500]) == joint
}

test "pulled out in turn, no piece comes near a wall or inside a piece that's still there" (
  seed: u16,
  roughness: Roughness,
) {
  expect_pieces_come_out(rough_alcove(seed, roughness), seed)
}

test "pieces that overhang can be pulled out in turn too" (
  seed: u16,
  roughness: Roughness,
  overhang: Overhang,
) {
  expect_pieces_come_out(Alcove { ..rough_alcove(seed, roughness), overhang }, seed)
}

fn expect_pieces_come_out(alcove: Alcove, seed: u16) {
  counter = in_pieces(alcove, any_joints(seed, 2000, 14_000)) else panic("the joints are well in")
  for turn, index in counter.order {
    piece = counter.pieces[index]
    for edge in piece.edges() {
      spot = edge.from.vector().mix(edge.to.vector(), F64(seed % 11) / 10.0)
      expect closest_on_way_out(spot, alcove.walls(), piece.drift) > 29.999
      for earlier in counter.order[..turn] {
        expect not enters_on_way_out(spot, piece.drift, counter.pieces[earlier].outline)
      }
    }
  }
}

// Touching doesn't count.
fn enters_on_way_out(spot: Vector, drift: Drift, outline: [Point]) -> Bool {
  var at = spot
  while at.y > F64(outline[0].y) {
    if [-0.001, 0.001].all(aside => is_inside(outline, at + vec2(aside, 0.0))) { return true }
    at -= vec2(F64(drift), 1000.0).scale(0.02)
  }

  false
}

test "any walls and joints give pieces or an open joint, and never a failed check" (
  places: List<(Place, Place)>,
  scale: Scale,
  clearance: Margin,
  seed: u16,
) {
  between = places.map(((x, y)) => Point { x: (x + 50) * scale, y: (y + 50) * scale })
  alcove = alcove_of(points([(0, 0)]) + between + [Point { x: 100 * scale, y: 0 }])
  joints = any_joints(seed, 0, min(100 * scale, 1_000_000))
  slides = slide.best_slides(alcove, joints, clearance)
  counter = fit(alcove, joints, slides, clearance) catch :open_joint(joint) {
    expect joints.has(joint)
    return
  }

  together = counter.pieces.sum(piece => geometry.area(piece.outline))
  expect geometry.area(counter.outline) == together
}

test "pieces that would meet only along their overhang don't meet" {
  alcove = Alcove { ..alcove_of(splayed_walls), overhang: 300 }
  slides = Slides { lead: :left, drifts: [-200, 200] }
  expect fit(alcove, [17_969], slides, 30) fails :open_joint(17_969)
}

// Any walls between the front points, and one more beyond each of them, which may be in front.
fn any_alcove(places: [(Place, Place)], scale: Scale, overhang: Length, seed: u16) -> Alcove {
  var rng = random.new(seed)
  walls = [(rng.below(41) - 20, 10 - rng.below(70)), (0, 0)][..]
    + places.map(((x, y)) => (x + 50, y + 50))
    + [(100, 0), (80 + rng.below(41), 10 - rng.below(70))]
  Alcove {
    ..alcove_of(walls.map(((x, y)) => Point { x: x * scale, y: y * scale })),
    front: Front { left: 1, right: walls.size - 2 },
    overhang,
  }
}

test "any walls and overhang give a counter or none, and never a failed check" (
  places: List<(Place, Place)>,
  scale: Scale,
  overhang: Length,
  drift: Drift,
  clearance: Margin,
  seed: u16,
) {
  alcove = any_alcove(places, scale, overhang, seed)
  _ = in_one_piece(alcove, drift, clearance)
  joints = any_joints(seed, 0, min(100 * scale, 1_000_000))
  slides = slide.best_slides(alcove, joints, clearance)
  counter = fit(alcove, joints, slides, clearance) catch :open_joint(joint) {
    expect joints.has(joint)
    return
  }

  expect counter.outline.filter(corner => corner.y < 0).size == if overhang > 0 { 2 } else { 0 }
  together = counter.pieces.sum(piece => geometry.area(piece.outline))
  expect geometry.area(counter.outline) == together
}

test "sliding square, an overhang runs the ends on and changes nothing else" (
  places: List<(Place, Place)>,
  scale: Scale,
  overhang: Length,
  clearance: Margin,
  seed: u16,
) {
  alcove = any_alcove(places, scale, overhang, seed)
  without_overhang = in_one_piece(Alcove { ..alcove, overhang: 0 }, 0, clearance)
  expect in_one_piece(alcove, 0, clearance)?.outline
    == without_overhang.map(fitted => run_on(fitted.outline, overhang))
}

test "there's no room on a slant if only the overhang is caught" {
  walls = points([(-400, -800), (0, 0), (300, 600), (500, 600), (200, 0), (-200, -800)])
  alcove = Alcove { ..alcove_of(walls), front: Front { left: 1, right: 4 } }
  expect has_room(alcove, 500, 30)
    and in_one_piece(Alcove { ..alcove, overhang: 5000 }, 500) is none
}

// The x of each corner, between walls that lean by 200. The right one runs on to `outside`.
fn trimmed_for_overhang(outside: [Point], overhang: Length) -> List<Int> {
  walls = points([(0, 0), (120, 600), (1120, 600), (1000, 0)]) + outside
  alcove = Alcove { ..alcove_of(walls), front: Front { left: 0, right: 3 }, overhang }
  counter = in_one_piece(alcove, 200) else panic("it fits")
  counter.outline.filter(corner => corner.y >= 0).map(corner => corner.x)
}

test "an end is trimmed by as much as its overhang would run into a wall" {
  (overhang, lost) = each((0, 0), (300, 60), (2000, 400), (9000, 400))
  expect trimmed_for_overhang(points([(960, -200)]), overhang)
    == [31, 1225, 11_163 - lost, 9969 - lost]
}

test "an end is trimmed if its overhang would catch a wall only on the way in" {
  (overhang, right) = each((0, 9969), (300, 9909))
  expect trimmed_for_overhang(points([(1000, -200), (960, -200)]), overhang).last() == right
}

test "an end isn't trimmed if its overhang keeps the clearance, however narrowly" {
  outside = each(Point { x: 9999, y: -300 }, Point { x: 13_000, y: 0 })
  expect trimmed_for_overhang([outside], 300) == [31, 1225, 11_163, 9969]
}
