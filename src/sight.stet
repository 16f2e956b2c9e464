// Finds the nearest part of the counter that's in sight of a spot on a wall.
import vectors { vec2 }
import ./geometry { Segment, Stretch, Vector }

// The walls and edges near a spot are gathered again once the spot has moved this far.
const stride = 500.0

// It keeps what's within a circle, as the next spot will be close to the last one.
pub type Sight {
  edges: [Segment],
  walls: [Segment],
  centre: Vector = vec2(F64.infinity(), 0.0),
  radius: F64 = 0.0,
  near_edges: List<Part> = [],
  near_walls: List<Segment> = [],
}

data Part { edge: Size, stretch: Stretch = Stretch {} }

// A spot on one of the counter's edges.
pub data Target { edge: Size, at: Vector, is_hidden: Bool = false }

pub fn Sight.new(edges: [Segment], walls: [Segment]) -> Sight { Sight { edges, walls } }

// If walls hide the whole counter from this spot, it returns the nearest part through them.
pub fn Sight.nearest(edit self, wall: Segment, spot: Vector) -> Target {
  eye = eye_at(wall, spot)
  if (spot - @centre).length() > stride { @gather(spot, 2.0 * stride) }
  loop {
    has_all = @near_edges.size == @edges.size and @near_walls.size == @walls.size

    // Nothing outside the circle could be nearer than this, or in its way.
    if @nearest_in_circle(spot, eye) is some(target)
        and (has_all or (target.at - spot).length() + (spot - @centre).length() < @radius) {
      return target
    }

    if has_all { break }
    @gather(spot, 2.0 * @radius)
  }

  edge = @edges.find_min_by(edge => edge.distance_to(spot)) else panic("a counter has edges")
  Target { edge, at: @edges[edge].nearest_to(spot), is_hidden: true }
}

// A hair out from the wall, and away from its ends, so that it's plainly on one side of each wall.
fn eye_at(wall: Segment, spot: Vector) -> Vector {
  (start, end) = (wall.from.vector(), wall.to.vector())
  way = (end - start).normalize() else panic("a wall with no length has no spots")
  along = (spot - start).length().clamp(0.01, (end - start).length() - 0.01)
  start + way.scale(along) - way.perpendicular().scale(1e-5)
}

fn Sight.gather(edit self, centre: Vector, radius: F64) {
  @centre = centre
  @radius = radius
  @near_walls = @walls.filter(wall => wall.distance_to(centre) <= radius)
  @near_edges.clear()
  for index, edge in @edges {
    if edge.distance_to(centre) <= radius { @near_edges.push(Part { edge: index }) }
  }
}

// Cuts away what one wall after another hides, until the nearest part is wholly in sight.
fn Sight.nearest_in_circle(self, spot: Vector, eye: Vector) -> Target? {
  var parts = copy @near_edges
  loop {
    nearest = try parts.min_by(part => (@nearest_on(part, spot) - spot).length())

    // The wall that looks widest is likely to hide the most.
    screen = @near_walls
        .filter(wall => @hidden_by(wall, nearest, eye) is not none)
        .min_by(wall => cosine_across(wall, eye))
      else return Target { edge: nearest.edge, at: @nearest_on(nearest, spot) }

    for part in replace(edit parts, []) {
      hidden = @hidden_by(screen, part, eye) else {
        parts.push(part)
        continue
      }

      for (from, to) in [(part.stretch.from, hidden.from), (hidden.to, part.stretch.to)] {
        if from < to { parts.push(Part { ..part, stretch: Stretch { from, to } }) }
      }
    }
  }
}

fn Sight.nearest_on(self, part: Part, spot: Vector) -> Vector {
  @edges[part.edge].nearest_to(spot, part.stretch)
}

fn cosine_across(wall: Segment, eye: Vector) -> F64 {
  (wall.from.vector() - eye).normalize_or_zero().dot((wall.to.vector() - eye).normalize_or_zero())
}

// What's between the lines from the eye through the wall's ends, and beyond the wall. Two walls
// that meet work out their common line alike, so rounding leaves no chink between them.
fn Sight.hidden_by(self, wall: Segment, part: Part, eye: Vector) -> Stretch? {
  var right = wall.from.vector() - eye, left = wall.to.vector() - eye
  if right.cross(left) == 0.0 { return none }
  if right.cross(left) < 0.0 { swap(edit right, edit left) }
  (start, end) = (@edges[part.edge].from.vector() - eye, @edges[part.edge].to.vector() - eye)
  along = right - left
  beyond = try part.stretch.clipped(along.cross(start - left), along.cross(end - left))
  inside = try beyond.clipped(right.cross(start), right.cross(end))
  inside.clipped(-left.cross(start), -left.cross(end))
}
