// Chooses the direction to slide the counter in, or each of its pieces. Any direction is safe from
// the walls, since the counter is trimmed to suit it, but one that follows them leaves less to
// fill.
import ./alcove { Alcove }
import ./clearance { Drift, metre }
import ./counter { Piece, Slides, fit_piece }
import ./geometry { Length, Point, bounds_of }
import ./joints { End, Section, fitting_order, length_along, section_of }
import ./passing { gets_past }
import ./survey { Clearance }
import ./trim

const coarse_step = 20
const millimetre = 10

pub fn square_slides(joints: [Length]) -> Slides {
  Slides { lead: :left, drifts: List.filled(joints.size + 1, 0) }
}

pub fn best_slides(alcove: Alcove, joints: [Length], clearance: Clearance) -> Slides {
  from_left = slides_led_by(:left, alcove, joints, clearance)
  if joints.is_empty() { return from_left }  // One piece has no order to choose.

  from_right = slides_led_by(:right, alcove, joints, clearance)
  gain = area_without_overhang(from_right, alcove, joints, clearance)
    - area_without_overhang(from_left, alcove, joints, clearance)
  right_end = Space { alcove, clearance, section: section_of(joints.size, joints) }
  if is_worth_it(gain, right_end.depth()) { from_right } else { from_left }
}

// Each piece takes the best slant that the earlier ones leave it.
fn slides_led_by(lead: End, alcove: Alcove, joints: [Length], clearance: Clearance) -> Slides {
  var drifts = square_slides(joints).drifts, placed = List<Piece>()
  order = fitting_order(joints, lead)
  for index in order {
    space = Space { alcove, clearance, section: section_of(index, joints) }
    drifts[index] = space.best_drift_past(placed)

    // Nothing has to get past the last piece.
    if index != order.last() and space.piece_at(drifts[index]) is some(piece) { placed.push(piece) }
  }

  Slides { lead, drifts }
}

// The area of all the pieces, before any overhang is added or trimmed for.
fn area_without_overhang(
  slides: Slides,
  alcove: Alcove,
  joints: [Length],
  clearance: Clearance,
) -> F64 {
  without_overhang = Alcove { ..alcove, overhang: 0 }
  var area = 0.0
  for index, drift in slides.drifts {
    piece = fit_piece(without_overhang, section_of(index, joints), drift, clearance) else continue
    area += geometry.area(piece.outline)
  }

  area
}

fn shortens_a_joint(slanted: Piece, square: Piece, section: Section) -> Bool {
  End.all.any(end => {
    joint = (if end is :left { section.left } else { section.right }) else return false
    length_along(joint, square.outline, end) - length_along(joint, slanted.outline, end)
      > millimetre
  })
}

// Whether this much more area comes to over a millimetre of width.
fn is_worth_it(gain: F64, depth: F64) -> Bool { gain > F64(millimetre) * depth }

// What one piece has to fill.
data Space { alcove: read Alcove, clearance: Clearance, section: Section }

// How deep the alcove is where this piece stands, if it slides in square. Only a recess makes that
// over twice its mean depth, and the rest of such a recess doesn't count.
fn Space.depth(self) -> F64 {
  whole = bounds_of(@alcove.inner_posts().map(post => post.place))
  square = @outline_at(0) else []
  if geometry.area(square) <= 0.0 { return F64(whole.depth()) }
  bounds = bounds_of(square)
  mean = geometry.area(square) / F64(bounds.width())
  min(F64(bounds.back), 2.0 * mean) + F64(@clearance - whole.front)
}

// A slant has to leave some of the piece once it's trimmed for its overhang, keep its joints'
// length, and get past the pieces that are already in place.
fn Space.best_drift_past(self, placed: [Piece]) -> Drift {
  has_joint = @section.left is not none or @section.right is not none
  square = if has_joint { @piece_at(0) } else { none }
  @best_drift(drift => {
    // Fitting a piece is slow, and with neither of these there's nothing to rule a slant out.
    if not has_joint and @alcove.overhang == 0 { return true }
    piece = @piece_at(drift) else return false
    if square is some(squared) and shortens_a_joint(piece, squared, @section) { return false }
    placed.all(earlier => gets_past(piece.outline, drift, earlier.outline))
  })
}

fn Space.piece_at(self, drift: Drift) -> Piece? { fit_piece(@alcove, @section, drift, @clearance) }

// Sliding square is always allowed.
fn Space.best_drift(self, is_allowed: fn(Drift) -> Bool) -> Drift {
  coarse = @best_near(0, coarse_step, 30, is_allowed)
  fine = @best_near(coarse, 1, coarse_step, is_allowed)

  // Square is the easiest direction to hold, so a slant has to gain something.
  if is_worth_it(@area_at(fine) - @area_at(0), @depth()) { fine } else { 0 }
}

// Tries `count` steps to each side of `middle`, which is known to be allowed.
fn Space.best_near(
  self,
  middle: Drift,
  step: Int,
  count: Int,
  is_allowed: fn(Drift) -> Bool,
) -> Drift {
  depth = @depth()
  var scores = List<(Drift, F64)>()
  for i in -count..=count {
    drift = Drift.of(middle + i * step) else continue

    // Charging a tenth of the wedge that a slant sweeps favours the squarest of equal directions.
    wedge = F64(drift.abs()) / F64(metre) * depth * depth / 2.0
    scores.push((drift, @area_at(drift) - wedge / 10.0))
  }

  // Asking takes much longer than scoring, so ask about the best first.
  best_first = scores.sorted_by(((_, score)) => -score).map(((drift, _)) => drift)
  best_first.first_where(drift => drift == middle or is_allowed(drift))
    else panic("the middle was scored")
}

fn Space.area_at(self, drift: Drift) -> F64 { geometry.area(@outline_at(drift) else return 0.0) }

fn Space.outline_at(self, drift: Drift) -> List<Point>? {
  @section.cut(try trim.largest_outline(@alcove, drift, @clearance), drift)
}
