// Divides an outline at the joints. The left front point is at x = 0, so a joint is just an x.
import ./clearance { Drift }
import ./geometry { Coordinate, Length, Point, Segment, nearest_point, segments }

// The joints on either side of a piece. An end piece has a wall in place of one of them.
pub data Strip { left: Length? = none, right: Length? = none }

// The joints are listed from the left, and so are the pieces.
pub fn strip_of(piece: Size, joints: [Length]) -> Strip {
  Strip { left: joints.get(piece - 1), right: joints.get(piece) }
}

// Returns the part of the outline that's in this strip and reaches the front edge, if any does. The
// outline has to have been trimmed for this drift.
pub fn Strip.cut(self, take outline: List<Point>, drift: Drift) -> List<Point>? {
  if @right is some(joint) { outline = try left_of(joint, outline, drift) }
  if @left is some(joint) {
    outline = mirrored(try left_of(-joint, mirrored(outline), -drift))
  }

  outline
}

fn left_of(joint: Coordinate, outline: [Point], drift: Drift) -> List<Point>? {
  if outline[0].x >= joint { return none }
  var kept: List<Point> = [outline[0]]
  for edge in segments(outline) {
    if (edge.from.x < joint) != (edge.to.x < joint) {
      kept.push(crossing(edge, joint))

      // A notch leans the way that the piece slides. If it crosses the joint toward the left, it
      // cuts off what's behind it from the rest of the piece.
      if drift <= 0 { break }
    }

    if edge.to.x < joint { kept.push(edge.to) }
  }

  if outline[outline.size - 1].x >= joint { kept.push(Point { x: joint, y: 0 }) }
  kept.dedup()
  kept
}

fn crossing(edge: Segment, joint: Coordinate) -> Point {
  share = F64(joint - edge.from.x) / F64(edge.to.x - edge.from.x)
  nearest_point(edge.from.vector().mix(edge.to.vector(), share))
}

// The corners still run from the front left round to the front right.
fn mirrored(outline: [Point]) -> List<Point> {
  outline.reversed().map(corner => Point { x: -corner.x, y: corner.y })
}

// How far a piece's outline runs along a joint from the front edge, without a break.
pub fn length_along(joint: Length, outline: [Point]) -> Int {
  front = Point { x: joint, y: 0 }
  if outline is [first, next, ..] and first == front and next.x == joint { return next.y }
  if outline is [.., previous, last] and last == front and previous.x == joint { return previous.y }
  0
}
