import random
import ./alcove { Alcove, Post }
import ./clearance { Drift }
import ./counter { Counter, Slides }
import ./geometry { Length, Point, Vector }
import ./job { Job }
import ./slide
import ./survey { Clearance, Front }

// How far a point of `rough_walls` may be moved, in tenths.
pub type Roughness = Int where 0 <= it <= 900

pub type Overhang = Int where 0 <= it <= 1500

// A square alcove of 1000 by 600 mm, and the counter that fits it with 3 mm of clearance.
pub const square_walls = points([(0, 0), (0, 600), (1000, 600), (1000, 0)])
pub const square_outline = points([(3, 0), (3, 597), (997, 597), (997, 0)])

// Turns millimetres into points.
pub fn points(places: [(Int, Int)]) -> List<Point> {
  places.map(((x, y)) => Point { x: 10 * x, y: 10 * y })
}

// An alcove whose points are numbered from 1, and which opens between the first and the last.
pub fn alcove_of(corners: [Point]) -> Alcove {
  Alcove {
    posts: List.filled_by(corners.size, i => Post { number: i + 1, place: corners[i] }),
    front: Front { left: 0, right: corners.size - 1 },
  }
}

// Counts how often a line from the spot to the right crosses the outline.
pub fn is_inside(outline: [Point], spot: Vector) -> Bool {
  var inside = false
  for i, corner in outline {
    (a, b) = (corner.vector(), outline[(i + 1) % outline.size].vector())
    if (a.y > spot.y) != (b.y > spot.y)
        and spot.x < a.x + (b.x - a.x) * (spot.y - a.y) / (b.y - a.y) {
      inside = not inside
    }
  }

  inside
}

// An alcove of 1600 by 700 mm, with each of its points moved by up to `roughness` tenths.
pub fn rough_walls(seed: Int, roughness: Int) -> List<Point> {
  var rng = random.new(seed), walls = points([(0, 0)])
  for corner in points([
    (0, 250),
    (0, 500),
    (0, 700),
    (400, 700),
    (800, 700),
    (1200, 700),
    (1600, 700),
    (1600, 450),
    (1600, 200),
  ]) {
    walls.push(Point {
      x: corner.x + rng.below(2 * roughness + 1) - roughness,
      y: corner.y + rng.below(2 * roughness + 1) - roughness,
    })
  }

  walls + points([(1600, 0)])
}

// Rough walls behind a front edge that may be set back, with a door jamb on either side or both.
pub fn rough_alcove(seed: Int, roughness: Int) -> Alcove {
  var rng = random.new(seed)
  [setback, left_jamb, right_jamb] =
    [0; 3].map(_ => rng.below(2) * rng.below(800)) else panic("there are three")
  left = [Point { x: left_jamb, y: -900 }, Point { x: 0, y: -900 }]
  right = [Point { x: 16_000, y: -900 }, Point { x: 16_000 - right_jamb, y: -900 }]
  corners = (left + rough_walls(seed, roughness) + right).map(corner => Point {
    x: corner.x,
    y: corner.y - setback,
  })

  Alcove { ..alcove_of(corners), front: Front { left: 2, right: corners.size - 3 } }
}

// From one to nine joints, anywhere from `low` to `high`.
pub fn any_joints(seed: Int, low: Length, high: Length) -> List<Length> {
  var rng = random.new(seed)
  var joints: List<Length> = List.filled_by(1 + rng.below(9), _ => low + rng.below(high - low + 1))
  joints.sort()
  joints.dedup()
  joints
}

// The counter with no joints, or none if there's no room for it.
pub fn in_one_piece(alcove: Alcove, drift: Drift, clearance: Clearance = 30) -> Counter? {
  slides = Slides { lead: :left, drifts: [drift] }
  counter.fit(alcove, [], slides, clearance) catch :no_room { return none }
}

// The counter with its best slides and 3 mm of clearance, or none if its pieces can't meet.
pub fn in_pieces(alcove: Alcove, joints: [Length]) -> Counter? {
  slides = slide.best_slides(alcove, joints, 30)
  counter.fit(alcove, joints, slides, 30) catch :open_joint(_) { return none }
}

pub fn counter_of(job: Job) -> read Counter? {
  if job.outcome is :ready(fitted, _) { fitted } else { none }
}
