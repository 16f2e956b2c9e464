// Divides an outline at the joints. The left front point is at x = 0, so a joint is just an x.
import ./clearance { Drift }
import ./geometry { Coordinate, Length, Point, segments }

// The part of the alcove that one piece fills, between the joints on either side of it. An end
// piece has a wall in place of one of them, and a whole counter has neither.
pub data Section { left: Length? = none, right: Length? = none }

// The joints are listed from the left, and so are the pieces.
pub fn section_of(piece: Size, joints: [Length]) -> Section {
  Section { left: joints.get(piece - 1), right: joints.get(piece) }
}

pub type End = left | right

// The two end pieces go in first, and then the others from left to right.
pub fn fitting_order(joints: [Length], lead: End) -> List<Size> {
  claim result.size == joints.size + 1 and every piece in 0..=joints.size { result.has(piece) }
  claim every piece in result { piece <= joints.size }

  if joints.is_empty() { return [0] }
  ends: List<Size> = if lead is :left { [0, joints.size] } else { [joints.size, 0] }
  ends + List.filled_by(joints.size - 1, i => i + 1)
}

// Returns the part of the outline that's in this section and reaches y = 0, if any does. The
// outline has to have been trimmed for this drift, and have no overhang yet.
pub fn Section.cut(self, take outline: List<Point>, drift: Drift) -> List<Point>? {
  if @right is some(joint) { outline = try left_of(joint, outline, drift) }
  if @left is some(joint) {
    outline = mirrored(try left_of(-joint, mirrored(outline), -drift))
  }

  outline
}

fn left_of(joint: Coordinate, outline: [Point], drift: Drift) -> List<Point>? {
  if outline[0].x >= joint { return none }
  var kept: List<Point> = [outline[0]]
  for edge in segments(outline) {
    if edge.crossing(point => point.x, joint) is some(crossing) {
      kept.push(crossing)

      // A notch leans the way that the piece slides. If it crosses the joint toward the left, it
      // cuts off what's behind it from the rest of the piece.
      if drift <= 0 { break }
    }

    if edge.to.x < joint { kept.push(edge.to) }
  }

  if outline[outline.size - 1].x >= joint { kept.push(Point { x: joint, y: 0 }) }
  kept.dedup()
  kept
}

// The corners still run from the front left round to the front right.
fn mirrored(outline: [Point]) -> List<Point> {
  outline.reversed().map(corner => Point { x: -corner.x, y: corner.y })
}

// How far behind y = 0 one end of a piece runs along a joint, unbroken from its front edge.
pub fn length_along(joint: Length, outline: [Point], end: End) -> Int {
  require outline.size >= 2

  (front, next) = match end {
    :left => (outline[0], outline[1])
    :right => (outline[outline.size - 1], outline[outline.size - 2])
  }

  if front.x == joint and front.y <= 0 and next.x == joint { next.y } else { 0 }
}

// Both outlines run back along the joint from the front edge, to behind any overhang.
pub spec fn meet_at(joint: Int, left: [Point], right: [Point]) -> Bool {
  left is [.., left_back, left_front]
    and right is [right_front, right_back, ..]
    and (every front in [left_front, right_front] { front.x == joint and front.y <= 0 })
    and (every back in [left_back, right_back] { back.x == joint and back.y > 0 })
}

pub fn reach_joint(joint: Length, left: [Point], right: [Point]) -> Bool {
  claim result == meet_at(joint, left, right)

  length_along(joint, left, :right) > 0 and length_along(joint, right, :left) > 0
}

// The outline of pieces that meet. It steps along a joint where one of them is the deeper.
pub fn joined(outlines: [List<Point>]) -> List<Point> {
  var whole = copy outlines[0]
  for outline in outlines[1..] {
    _ = whole.pop()
    if whole.last() == outline[1] { _ = whole.pop() }
    whole.extend(outline[1..])
  }

  whole
}
