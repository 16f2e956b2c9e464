// A counter that's known to fit. Only this module can make one, and all the drawings need one.
import ./alcove { Alcove }
import ./clearance { Drift, is_clear, metre, stays_clear }
import ./geometry { Length, Point, Segment, segments }
import ./joints { End, Section, fitting_order, joined, meet_at, reach_joint, section_of }
import ./overhang { end_is_clear, run_on, stands_out }
import ./passing { gets_past, keeps_off_piece }
import ./survey { Clearance }
import ./trim

// A part of the counter that's cut by itself, and slides in on its own path.
pub data Piece {
  // The corners, from the front left round to the front right.
  outline: List<Point>,
  drift: Drift,
}

pub type Counter {
  pub readonly alcove: Alcove,
  pub readonly clearance: Clearance,
  pub readonly joints: List<Length>,  // from the left
  pub readonly pieces: List<Piece>,   // from the left
  pub readonly order: List<Size>,     // indexes into the pieces, in the order that they go in
  // The corners of all the pieces together, from the front left round to the front right.
  pub readonly outline: List<Point>,
}
  // The pieces meet at every joint.
  claim all_meet(@pieces, @joints)
  // Their front edges are all on one line, which is the overhang in front of y = 0.
  claim every piece in @pieces { stands_out(piece.outline, @alcove.overhang) }
  // Each piece goes in once.
  claim @order.size == @pieces.size and every piece in 0..@pieces.size { @order.has(piece) }
  // No piece ever overlaps a wall, either in place or on its straight path in.
  claim every piece in @pieces { piece.fits(@alcove, @clearance) }
  // Nor does it overlap a piece that went in before it.
  claim keep_off_each_other(@pieces, @order)

spec fn all_meet(pieces: [Piece], joints: [Length]) -> Bool {
  pieces.size == joints.size + 1
    and every i, joint in joints { meet_at(joint, pieces[i].outline, pieces[i + 1].outline) }
}

spec fn keep_off_each_other(pieces: [Piece], order: [Size]) -> Bool {
  every turn in 0..order.size {
    every before in 0..turn {
      pieces.get(order[turn]) is some(moving)
        and pieces.get(order[before]) is some(earlier)
        and keeps_off_piece(moving.outline, moving.drift, earlier.outline)
    }
  }
}

// An empty outline would keep off the walls too, so it needs an area.
pub spec fn Piece.fits(self, alcove: Alcove, clearance: Int) -> Bool {
  keeps_off_walls(@outline, alcove, @drift, clearance) and geometry.area(@outline) > 0.0
}

// Every edge, including the front one, stays clear of the wall between each point and the next.
pub spec fn keeps_off_walls(outline: [Point], alcove: Alcove, drift: Int, clearance: Int) -> Bool {
  every i in 0..outline.size {
    every j in 1..alcove.posts.size {
      stays_clear(
        Segment { from: outline[i], to: outline[if i + 1 == outline.size { 0 } else { i + 1 }] },
        Segment { from: alcove.posts[j - 1].place, to: alcove.posts[j].place },
        drift,
        clearance,
      )
    }
  }
}

// The edges that have to be cut, which is all but the front one.
pub fn Piece.edges(self) -> List<Segment> { segments(@outline) }

// The edges that face the walls.
pub fn Counter.edges(self) -> List<Segment> { segments(@outline) }

// The number that the crew know a piece by, counting from the left. A whole counter has none.
pub fn Counter.piece_number(self, index: Size) -> Int? {
  if @joints.is_empty() { none } else { index + 1 }
}

// Which end goes in first, and each piece's drift, from the left.
pub data Slides { lead: End, drifts: List<Drift> }

pub type Refusal =
  | no_room
  // The leftmost joint that isn't reached from both sides at the front edge.
  | open_joint(Length)

// With no joints, the counter is one piece. The slides mustn't take one piece through another.
pub fn fit(alcove: Alcove, joints: [Length], slides: Slides, clearance: Clearance) -> Counter {
  require slides.drifts.size == joints.size + 1
  claim if succeeds {
    result.alcove == alcove
      and result.clearance == clearance
      and result.joints == joints
      and every i, piece in result.pieces { piece.drift == slides.drifts[i] }
  }

  // Only a whole counter is refused for having no room, and never if there's room for the block.
  claim (fails Refusal.no_room) == (fails and joints.is_empty())
  claim if fails Refusal.no_room { not has_room(alcove, slides.drifts[0], clearance) }

  var pieces = List<Piece>()
  for i, drift in slides.drifts {
    section = section_of(i, joints)
    piece = fit_piece(alcove, section, drift, clearance) else {
      // A piece with no room reaches neither of its joints, and the leftmost is the one to name.
      if (section.left else section.right) is some(joint) { fail Refusal.open_joint(joint) }
      if has_room(alcove, drift, clearance) { panic("trimming keeps any space that's this roomy") }
      fail Refusal.no_room
    }

    if section.left is some(joint)
        and not reach_joint(joint, pieces[i - 1].outline, piece.outline) {
      fail Refusal.open_joint(joint)
    }

    pieces.push(piece)
  }

  order = fitting_order(joints, slides.lead)
  if not go_in_turn(pieces, order) { panic("each slant was chosen to miss the earlier pieces") }
  outline = joined(pieces.map(piece => piece.outline))
  Counter { alcove, clearance, joints, pieces, order, outline }
}

fn go_in_turn(pieces: [Piece], order: [Size]) -> Bool {
  claim if result { keep_off_each_other(pieces, order) }

  for turn, index in order {
    moving = pieces[index]
    for earlier in order[..turn] {
      if not gets_past(moving.outline, moving.drift, pieces[earlier].outline) { return false }
    }
  }

  true
}

// Returns none if there's no room at the front of this section.
pub fn fit_piece(alcove: Alcove, section: Section, drift: Drift, clearance: Clearance) -> Piece? {
  claim if result is some(piece) { piece.fits(alcove, clearance) and piece.drift == drift }
  claim if result is some(piece) { stands_out(piece.outline, alcove.overhang) }

  // Rounding and simplifying can move an edge toward a wall, and so can rounding again at a joint.
  // Trim a tenth more until that's made up.
  for extra in 0..=trim.smallest_kink + 2 {
    outline = try propose(alcove, section, drift, clearance, margin: clearance + extra)
    if geometry.area(outline) > 0.0 and slides_in(outline, alcove, drift, clearance) {
      return Piece { outline, drift }
    }
  }

  panic("the last trim allows for all that rounding and simplifying can add")
}

// Trims the piece by the margin, and adds its overhang. An end is trimmed further only if its
// overhang would come within the clearance of a wall.
fn propose(
  alcove: Alcove,
  section: Section,
  drift: Drift,
  clearance: Clearance,
  margin: Int,
) -> List<Point>? {
  claim if result is some(proposed) { stands_out(proposed, alcove.overhang) }

  var outline = try trimmed(alcove, section, drift, margin, [])
  if only_overhang_catches(outline, alcove, drift, clearance) {
    outline = try trimmed(alcove, section, drift, margin, overhang.shadows(alcove))
  }

  run_on(outline, alcove.overhang)
}

// The piece without its overhang.
fn trimmed(
  alcove: Alcove,
  section: Section,
  drift: Drift,
  margin: Int,
  shadows: [Segment],
) -> List<Point>? {
  whole = trim.simplified(try trim.largest_outline(alcove, drift, margin, shadows))
  outline = try section.cut(whole, drift)
  if geometry.area(outline) > 0.0 { outline } else { none }
}

// Whether this outline slides in as it is, but wouldn't once its ends had run on.
fn only_overhang_catches(
  outline: [Point],
  alcove: Alcove,
  drift: Drift,
  clearance: Clearance,
) -> Bool {
  ends = [outline[0], outline[outline.size - 1]]
  ends.any(end => not end_is_clear(end.x, alcove, drift, clearance))
    and slides_in(outline, alcove, drift, clearance)
}

const block = 500

// Whether a block of 50 by 50 mm slides in between the front points, with three times the clearance
// and 2 mm to spare. It has the overhang too, and is tried every 50 mm across the opening.
pub fn has_room(alcove: Alcove, drift: Drift, clearance: Clearance) -> Bool {
  roomy = Clearance.of(3 * clearance + 20) else return false
  walls = alcove.walls()

  // Where a path through each front point crosses the back of the block.
  [left, right] = [alcove.front.left, alcove.front.right].map(index => {
    place = alcove.posts[index].place
    place.x + (block - place.y) * drift / metre
  }) else panic("the front has two ends")

  for x in left..right - block by block {
    back = Segment { from: Point { x, y: block }, to: Point { x: x + block, y: block } }
    front = x - block * drift / metre
    if walls.all(wall => is_clear(back, wall, drift, roomy))
        and [front, front + block].all(end => end_is_clear(end, alcove, drift, roomy)) {
      return true
    }
  }

  false
}

fn slides_in(outline: [Point], alcove: Alcove, drift: Drift, clearance: Clearance) -> Bool {
  claim if result { keeps_off_walls(outline, alcove, drift, clearance) }

  for i, from in outline {
    edge = Segment { from, to: outline[if i + 1 == outline.size { 0 } else { i + 1 }] }
    for j in 1..alcove.posts.size {
      wall = Segment { from: alcove.posts[j - 1].place, to: alcove.posts[j].place }
      if not is_clear(edge, wall, drift, clearance) { return false }
    }
  }

  true
}
