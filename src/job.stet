// Takes a survey as far as it can go: to a counter, or to the reason that there isn't one.
import ./alcove { Alcove, Post, is_built_from }
import ./checks { Row, all_agree }
import ./counter { Counter }
import ./gaps { Gap, find_gaps }
import ./geometry { Length }
import ./locate { Marks }
import ./slab { Oversize, first_oversize, fits_slab }
import ./slide
import ./survey { Clearance, Front, Number, Survey, has_unique_numbers }

pub type Outcome =
  | remeasure
  | no_alcove(alcove.Problem)
  | no_room
  | open_joint(Length)
  | too_large(Oversize)
  | ready(Counter, List<Gap>)

pub type Job {
  pub readonly survey: Survey,
  pub readonly marks: Marks,
  pub readonly rows: List<Row>,
  pub readonly outcome: Outcome,
}
  // Every measured point keeps its number and has exactly one row.
  claim @rows.size == @survey.points.size
  claim every i, row in @rows { row.number == @survey.points[i].number }
  claim every i in 0..@rows.size {
    every j in 0..i { @rows[i].number != @rows[j].number }
  }
  // There's nothing to cut from while a point is flagged.
  claim (@outcome is :remeasure) == @rows.any(row => row.is_flagged(@survey.settings.tolerance))
  // A point is flagged just if it wasn't located, or its measurements disagree beyond tolerance.
  claim every i, row in @rows {
    tolerance = @survey.settings.tolerance
    row.is_flagged(tolerance)
      == (row.fix.doubt is not none or not all_agree(@survey, @marks, @rows, i, tolerance))
  }
  // The counter was fitted to the table's points, as the survey asked.
  claim if @outcome is :ready(fitted, _) { is_fitted_to(fitted, @survey, @rows) }
  // With an overhang, its front edge is one straight line, that far in front of the front points.
  claim if @outcome is :ready(fitted, _) and @survey.settings.overhang > 0 {
    overhangs_by(fitted, @survey.settings.overhang)
  }
  // Its gaps were found for that counter, and for the survey's filler.
  claim if @outcome is :ready(fitted, gaps) { gaps == find_gaps(fitted, @survey.settings.filler) }
  // No measurement differs from the table by more than the counter's clearance.
  claim if @outcome is :ready(fitted, _) {
    every i in 0..@rows.size { all_agree(@survey, @marks, @rows, i, fitted.clearance) }
  }

spec fn is_fitted_to(fitted: Counter, survey: Survey, rows: [Row]) -> Bool {
  settings = survey.settings
  rows.size >= 2
    and rows.all(row => row.fix.places.size > 0)
    and is_built_from(
      fitted.alcove,
      rows.map(row => Post { number: row.number, place: row.fix.places[0] }),
      settings.front else Front { left: 0, right: rows.size - 1 },
      settings.setback,
    )
    and fitted.alcove.overhang == settings.overhang
    and fitted.joints == settings.joints
    and is_enough(fitted.clearance, rows, settings.clearance)
    and (not settings.slides_square or every piece in fitted.pieces { piece.drift == 0 })
    and if settings.slab is some(slab) {
      every piece in fitted.pieces { fits_slab(piece, slab) }
    }
}

spec fn overhangs_by(fitted: Counter, length: Int) -> Bool {
  every index in [fitted.alcove.front.left, fitted.alcove.front.right], piece in fitted.pieces {
    fitted.alcove.posts.get(index) is some(post)
      and piece.outline is [left, .., right]
      and post.place.y - left.y == length
      and post.place.y - right.y == length
      and every corner in piece.outline { post.place.y - corner.y <= length }
  }
}

// The clearance is at least what was asked for, and allows for how far each point may be out,
// whichever pair of its tapes is right.
spec fn is_enough(clearance: Int, rows: [Row], asked: Int) -> Bool {
  clearance >= asked and every row in rows {
    clearance >= row.off_by()
      and row.fix.is_within(clearance)
      and clearance * row.fix.firmness >= asked * 800
  }
}

pub fn work_out(survey: Survey) -> Job {
  proved require has_unique_numbers(survey.points)
  claim result.survey == survey and result.marks == locate.place_marks(survey)
  claim result.rows == checks.check_points(survey, result.marks)

  // A point with three readings never passes more than the tolerance in front of A and B, unless
  // the crew wrote near.
  claim every i, row in result.rows {
    (point, tolerance) = (survey.points[i], survey.settings.tolerance)
    if point.readings.size > 2 and point.side != :near and not row.is_flagged(tolerance) {
      row.place() is some(place) and place.y >= -tolerance
    }
  }

  marks = locate.place_marks(survey)
  rows = checks.check_points(survey, marks)
  is_flagged = rows.any(row => row.is_flagged(survey.settings.tolerance))
  outcome = if is_flagged { :remeasure } else { fit_counter(survey, rows) }
  Job { survey, marks, rows, outcome }
}

fn fit_counter(survey: Survey, rows: [Row]) -> Outcome {
  proved require rows.size == survey.points.size
  claim result is not :remeasure
  claim if result is :ready(fitted, _) { is_fitted_to(fitted, survey, rows) }
  claim if result is :ready(fitted, gaps) { gaps == find_gaps(fitted, survey.settings.filler) }

  // It gives up only for the reason that it names.
  claim if result is :no_alcove(_) { alcove.rebuild failed _ }
  claim if result is :no_room {
    counter.fit failed :no_room or clearance_for(rows, survey.settings.clearance) > 1_000_000
  }

  claim if result is :open_joint(joint) { counter.fit failed :open_joint(joint) }
  claim if result is :too_large(found) { first_oversize returned some(found) }

  posts = rows.map(row => Post { number: row.number, place: row.known_place() })
  (setback, overhang) = (survey.settings.setback, survey.settings.overhang)
  walls = alcove.rebuild(posts, survey.front(), setback, overhang) catch problem {
    return :no_alcove(problem)
  }

  clearance = Clearance.of(clearance_for(rows, survey.settings.clearance)) else return :no_room
  (joints, is_square) = (survey.settings.joints, survey.settings.slides_square)
  fitted = {
    // If there's no room for a whole counter, that's the reason to give, whatever the joints are.
    if joints.size > 0 { _ = best_counter(walls, [], is_square, clearance) }
    best_counter(walls, joints, is_square, clearance)
  } catch refusal {
    return match refusal {
      :no_room => :no_room
      :open_joint(joint) => :open_joint(joint)
    }
  }

  if survey.settings.slab is some(slab) and first_oversize(fitted.pieces, slab) is some(found) {
    return :too_large(found)
  }

  :ready(fitted, find_gaps(fitted, survey.settings.filler))
}

fn best_counter(walls: Alcove, joints: [Length], is_square: Bool, clearance: Clearance) -> Counter {
  slides = if is_square {
    slide.square_slides(joints)
  } else {
    slide.best_slides(walls, joints, clearance)
  }

  counter.fit(walls, joints, slides, clearance)
}

// The survey's clearance is meant for tapes that cross at 53° or more.
const firm_enough = 800

fn clearance_for(rows: [Row], asked: Clearance) -> Int {
  claim is_enough(result, rows, asked) and not is_enough(result - 1, rows, asked)

  max(asked, greatest_need(rows, asked)?.clearance else 0)
}

pub type Cause = narrow_crossing | disagreement

// The clearance that one point calls for, and why.
pub data Need { number: Number, cause: Cause, clearance: Int }

pub fn greatest_need(rows: [Row], asked: Clearance) -> Need? {
  // Tapes that cross narrowly magnify the errors that no spare measurement shows.
  narrow = rows.map(row => Need {
    number: row.number,
    cause: :narrow_crossing,
    clearance: (asked * firm_enough).ceil_div(row.fix.firmness),
  })

  // A point that passed can still be out by as much as its measurements disagree, or be where
  // another pair of its tapes puts it.
  disagreeing = rows.map(row => Need {
    number: row.number,
    cause: :disagreement,
    clearance: max(row.off_by(), row.fix.spread()),
  })

  (narrow + disagreeing).max_by(need => need.clearance)
}

pub fn Job.flagged(self) -> List<Row> {
  @rows.filter(row => row.is_flagged(@survey.settings.tolerance))
}
