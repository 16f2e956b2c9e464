// Takes a survey as far as it can go: to a counter, or to the reason that there isn't one.
import ./alcove { Post }
import ./checks { Row }
import ./counter { Counter }
import ./gaps { Gap, find_gaps }
import ./locate { Marks }
import ./slide
import ./survey { Clearance, Survey, has_unique_numbers }

pub type Outcome = remeasure | no_alcove(alcove.Problem) | no_room | ready(Counter, List<Gap>)

pub type Job {
  pub readonly survey: Survey,
  pub readonly marks: Marks,
  pub readonly rows: List<Row>,
  pub readonly outcome: Outcome,
}
  // Every measured point keeps its number and has exactly one row.
  claim @rows.size == @survey.points.size
  claim every i, row in @rows { row.number == @survey.points[i].number }
  claim every i in 0..@rows.size {
    every j in 0..i { @rows[i].number != @rows[j].number }
  }
  // There's nothing to cut from while a point is flagged.
  claim (@outcome is :remeasure) == @rows.any(row => row.is_flagged(@survey.settings.tolerance))
  // The counter was fitted to all the points, with at least the clearance that was asked for.
  claim if @outcome is :ready(fitted, _) {
    fitted.alcove.posts.size == @rows.size and fitted.clearance >= @survey.settings.clearance
  }

pub fn work_out(survey: Survey) -> Job {
  proved require has_unique_numbers(survey.points)

  marks = locate.place_marks(survey)
  rows = checks.check_points(survey, marks)
  is_flagged = rows.any(row => row.is_flagged(survey.settings.tolerance))
  outcome = if is_flagged { :remeasure } else { fit_counter(survey, rows) }
  Job { survey, marks, rows, outcome }
}

fn fit_counter(survey: Survey, rows: [Row]) -> Outcome {
  claim result is not :remeasure
  claim if result is :ready(fitted, _) {
    fitted.alcove.posts.size == rows.size and fitted.clearance >= survey.settings.clearance
  }

  posts = rows.map(row => Post {
    number: row.number,
    place: row.place() else panic("a point that isn't flagged has a place"),
  })

  walls = alcove.rebuild(posts, survey.front(), survey.settings.setback) catch problem {
    return :no_alcove(problem)
  }

  clearance = Clearance.of(clearance_for(rows, survey.settings.clearance)) else return :no_room
  drift = if survey.settings.slides_square { 0 } else { slide.best_drift(walls, clearance) }
  fitted = counter.fit(walls, drift, clearance) else return :no_room
  :ready(fitted, find_gaps(fitted, survey.settings.filler))
}

// The survey's clearance is meant for tapes that cross at 53° or more.
const firm_enough = 800

fn clearance_for(rows: [Row], asked: Clearance) -> Int {
  // A point that passed can still be out by as much as its measurements disagree.
  off_by = rows.map(row => row.off_by()).max() else 0

  // Tapes that cross narrowly magnify the errors that no spare measurement shows.
  firmness = loosest(rows)?.fix.firmness else firm_enough
  widened = (asked * firm_enough).ceil_div(firmness)
  max(max(asked, off_by), widened)
}

// The point that the marks fix least firmly, if that widens the clearance.
pub fn loosest(rows: [Row]) -> Row? {
  rows.filter(row => row.fix.firmness < firm_enough).min_by(row => row.fix.firmness)
}

pub fn Job.counter(self) -> read Counter? {
  if @outcome is :ready(fitted, _) { fitted } else { none }
}

pub fn Job.flagged(self) -> List<Row> {
  @rows.filter(row => row.is_flagged(@survey.settings.tolerance))
}
