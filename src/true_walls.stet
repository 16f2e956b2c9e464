// Where the proof of the fit stops. It's about the walls as they were located, and this says what
// follows for the walls as they really are. No code runs here.
import ./alcove { Alcove }
import ./clearance { are_apart, between, metre, stays_clear }
import ./counter { Counter, Piece, keeps_off_walls }
import ./geometry { Point, Segment, dot_is_at_most, squared_distance, triangle }

// If the true walls are straight between the points, and no point is out by more than `error`, each
// piece keeps the rest of its clearance from them, in place and on its way in.
pub proof fn counter_clears(fitted: Counter, piece: Piece, truth: Alcove, error: Int) {
  require fitted.pieces.has(piece)
  require 0 <= error < fitted.clearance, truth.posts.size == fitted.alcove.posts.size
  require every i, post in truth.posts {
    squared_distance(post.place, fitted.alcove.posts[i].place) <= error * error
  }

  claim keeps_off_walls(piece.outline, truth, piece.drift, fitted.clearance - error)

  (outline, drift, clearance) = (piece.outline, piece.drift, fitted.clearance)
  prove every i in 0..outline.size, j in 1..truth.posts.size {
    stays_clear(edge_at(outline, i), wall_at(truth, j), drift, clearance - error)
  } by {
    edge_clears(
      edge_at(outline, i),
      wall_at(fitted.alcove, j),
      wall_at(truth, j),
      drift,
      clearance,
      error,
    )
  }
}

spec fn edge_at(outline: [Point], i: Int) -> Segment {
  require 0 <= i < outline.size

  Segment { from: outline[i], to: outline[if i + 1 == outline.size { 0 } else { i + 1 }] }
}

spec fn wall_at(alcove: Alcove, j: Int) -> Segment {
  require 1 <= j < alcove.posts.size

  Segment { from: alcove.posts[j - 1].place, to: alcove.posts[j].place }
}

proof fn edge_clears(
  edge: Segment,
  located: Segment,
  real: Segment,
  drift: Int,
  clearance: Int,
  error: Int,
) {
  require 0 <= error < clearance, squared_distance(real.from, located.from) <= error * error
  require squared_distance(real.to, located.to) <= error * error
  claim if stays_clear(edge, located, drift, clearance) {
    stays_clear(edge, real, drift, clearance - error)
  }

  prove every whole: Int, on_edge: Int, on_wall: Int, pulled: Int {
    if whole > 0
        and 0 <= on_wall <= whole
        and are_apart(edge, located, drift, clearance, whole, on_edge, on_wall, pulled) {
      are_apart(edge, real, drift, clearance - error, whole, on_edge, on_wall, pulled)
    }
  } by {
    spot_clears(
      between(edge.from.x, edge.to.x, on_edge, whole) - pulled * drift,
      between(edge.from.y, edge.to.y, on_edge, whole) - pulled * metre,
      located,
      real,
      clearance,
      error,
      whole,
      on_wall,
    )
  }
}

// `whole` squared times the squared distance from a spot to a place along a wall.
spec fn squared_gap(x: Int, y: Int, wall: Segment, whole: Int, part: Int) -> Int {
  across = between(wall.from.x, wall.to.x, part, whole) - x
  up = between(wall.from.y, wall.to.y, part, whole) - y
  across * across + up * up
}

proof fn spot_clears(
  x: Int,
  y: Int,
  located: Segment,
  real: Segment,
  clearance: Int,
  error: Int,
  whole: Int,
  part: Int,
) {
  require 0 <= error < clearance, squared_distance(real.from, located.from) <= error * error
  require squared_distance(real.to, located.to) <= error * error, whole > 0, 0 <= part <= whole
  require squared_gap(x, y, located, whole, part) >= (clearance * whole) * (clearance * whole)
  claim squared_gap(x, y, real, whole, part)
    >= ((clearance - error) * whole) * ((clearance - error) * whole)

  // No part of a straight wall is further out than its ends are.
  (a, b) = (located.from.x - real.from.x, located.from.y - real.from.y)
  (c, d) = (located.to.x - real.to.x, located.to.y - real.to.y)
  rest = whole - part
  scales(a, b, error, rest)
  scales(c, d, error, part)  // Each end counts by how near it is.
  triangle(a * rest, b * rest, error * rest, c * part, d * part, error * part)
  stays_beyond(
    between(real.from.x, real.to.x, part, whole) - x,
    between(real.from.y, real.to.y, part, whole) - y,
    (clearance - error) * whole,
    a * rest + c * part,
    b * rest + d * part,
    error * rest + error * part,
  )
}

proof fn scales(x: Int, y: Int, bound: Int, factor: Int) {
  require x * x + y * y <= bound * bound
  claim (x * factor) * (x * factor) + (y * factor) * (y * factor)
    <= (bound * factor) * (bound * factor)
}

// If two steps go at least as far as `first + second`, and the second step is no longer than
// `second`, then the first is at least as long as `first`.
proof fn stays_beyond(a: Int, b: Int, first: Int, c: Int, d: Int, second: Int) {
  require first >= 0, second >= 0, c * c + d * d <= second * second
  require (a + c) * (a + c) + (b + d) * (b + d) >= (first + second) * (first + second)
  claim a * a + b * b >= first * first

  if a * a + b * b < first * first { dot_is_at_most(a, b, first, c, d, second) }
}
