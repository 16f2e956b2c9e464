// Words the check table, and what came of it.
import unicode
import ./checks { Row }
import ./clearance { Drift, metre }
import ./counter { Counter, Piece }
import ./dimensions { Dimension, is_set_back, is_tied, still_to_measure }
import ./gaps { Gap }
import ./geometry { Length, Point, bounds_of, millimetres }
import ./job { Job, greatest_need }
import ./locate { Doubt }
import ./slab { Oversize }
import ./survey { Mark }

pub fn full_report(job: Job) -> Text {
  tolerance = job.survey.settings.tolerance
  lines = [
    job.survey.settings.job,
    "Lengths are in mm, and the tolerance is {millimetres(tolerance)}.",
    "x runs from mark A toward mark B, and y runs into the alcove.",
    "",
    check_table(job.rows, tolerance),
  ] + conclusion(job)
  lines.join("\n") + "\n"
}

// What stands in the way of a counter, with a line for each flagged point.
pub fn problems(job: Job) -> List<Text> {
  if job.outcome is :remeasure {
    job.flagged()
      .map(row => "Remeasure point {row.number}: {reason(row, job.survey.settings.tolerance)}.")
  } else if job.outcome is :ready(_, _) {
    []
  } else {
    conclusion(job)
  }
}

pub fn conclusion(job: Job) -> List<Text> {
  // Every gap has a line.
  claim if job.outcome is :ready(_, gaps) {
    every i, gap in gaps { result.has(describe_gap(i + 1, gap)) }
  }

  // For its depth and for its width, either a tie has checked it or a line says what to measure.
  claim if job.outcome is :ready(counter, _) {
    every dimension: Dimension {
      is_tied(dimension, job.survey, counter.alcove) or asks_for(dimension, result, job, counter)
    }
  }

  match job.outcome {
    :ready(counter, gaps) => describe(counter)
      + ask_for(:depth, job, counter)
      + ask_for(:width, job, counter)
      + explain_clearance(job)
      + list_gaps(gaps, job.survey.settings.filler)
    :remeasure => ask_to_remeasure(job)
    :no_room =>
      ["No counter: the clearance and the setback leave no room for one."] + explain_clearance(job)
    :open_joint(joint) => ["No counter: the pieces can't meet at joint {millimetres(joint)}."]
    :too_large(found) => [describe_oversize(found)]
    :no_alcove(:no_opening) => ["No counter: the two front points are in the same place."]
    :no_alcove(:walls_cross(first, second)) => [
      "No counter: the wall after point {first} crosses the wall after point {second}.",
      "List the points in their order along the walls.",
    ]
    :no_alcove(:inside_out) => [
      "No counter: the walls run from right to left.",
      "List the points from the left, with mark A on the left, and check mark C's near or far.",
    ]
  }
}

fn ask_to_remeasure(job: Job) -> List<Text> {
  numbers = job.flagged().map(row => "{row.number}")
  points = if numbers.size == 1 { "point" } else { "points" }
  var lines: List<Text> = ["No counter: remeasure {points} {numbers.join(", ")}."]
  if 2 * numbers.size > job.rows.size {
    lines.push("Most points are flagged, so check the distances between the marks first.")
    lines.push(
      "Then check that the marks are at the counter's height, so that every tape is level."
    )
  }

  lines
}

fn describe_oversize(found: Oversize) -> Text {
  piece = "{millimetres(found.width)} by {millimetres(found.depth)}"
  slab = "{millimetres(found.slab.width)} by {millimetres(found.slab.depth)}"
  "No counter: piece {found.piece + 1} is {piece}, and the slab is {slab}."
}

fn describe(counter: Counter) -> List<Text> {
  count = if counter.pieces.size > 1 { ", in {counter.pieces.size} pieces" } else { "" }
  var lines: List<Text> = [
    "Counter: {overall_size(counter.outline)}{count}.",
    "It keeps {millimetres(counter.clearance)} clear of the walls, in place and on the way in.",
  ]
  if counter.pieces.size > 1 { lines.push("Fit the pieces in this order:") }
  for index in counter.order { lines.append(describe_piece(index, counter)) }

  // With two marks, sloping tapes give readings that agree on the wrong alcove.
  lines.push("Cut it only if every tape was level, with the marks at the counter's height.")
  lines
}

fn describe_piece(index: Size, counter: Counter) -> List<Text> {
  piece = counter.pieces[index]
  steps = how_to_fit(piece, counter)
  number = counter.piece_number(index) else return steps
  ["Piece {number}: {overall_size(piece.outline)}."] + steps.map(step => "  {step}")
}

fn overall_size(outline: [Point]) -> Text {
  bounds = bounds_of(outline)
  "{millimetres(bounds.width())} wide and {millimetres(bounds.depth())} deep overall"
}

fn how_to_fit(piece: Piece, counter: Counter) -> List<Text> {
  post = counter.alcove.inner_posts()[0]
  aside = millimetres(piece.outline[0].x - post.place.x)
  behind = piece.outline[0].y - post.place.y
  away = "{millimetres(behind.abs())} {if behind < 0 { "in front of" } else { "behind" }}"
  [
    how_to_slide(piece.drift),
    "Its front left corner ends up {aside} to the right of point {post.number}, and {away} it.",
  ]
}

// A line names the two ends of the measurement that's still needed, and its length.
spec fn asks_for(dimension: Dimension, lines: [Text], job: Job, counter: Counter) -> Bool {
  is_set_back(counter.alcove, job.survey.settings.setback)
    and still_to_measure(dimension, job.survey, job.rows, counter.alcove) is some(needed)
    and job.rows.get(needed.from) is some(from)
    and job.rows.get(needed.to) is some(to)
    and lines.has(ask_to_check(dimension, from, to, needed.length))
}

fn ask_for(dimension: Dimension, job: Job, counter: Counter) -> List<Text> {
  proved require is_set_back(counter.alcove, job.survey.settings.setback)
  claim result.is_empty() == is_tied(dimension, job.survey, counter.alcove)
  claim result.is_empty() or asks_for(dimension, result, job, counter)

  needed = still_to_measure(dimension, job.survey, job.rows, counter.alcove) else return []
  [ask_to_check(dimension, job.rows[needed.from], job.rows[needed.to], needed.length)]
}

fn ask_to_check(dimension: Dimension, from: Row, to: Row, length: Int) -> Text {
  check = "point {from.number} to point {to.number} is {millimetres(length)}"
  "No tie checks the {dimension.name}, so check that {check} before cutting."
}

fn explain_clearance(job: Job) -> List<Text> {
  asked = job.survey.settings.clearance
  need = greatest_need(job.rows, asked) else panic("a survey has points")
  if need.clearance <= asked { return [] }
  cause = match need.cause {
    :narrow_crossing => "the tapes that fix point {need.number} cross at a narrow angle"
    :disagreement => "the measurements to point {need.number} disagree"
  }

  ["The clearance is over {millimetres(asked)}, as {cause}."]
}

fn list_gaps(gaps: [Gap], filler: Length) -> List<Text> {
  claim result.size == gaps.size + 1
  claim every i, gap in gaps { result[i + 1] == describe_gap(i + 1, gap) }

  if gaps.is_empty() {
    return ["No gap is over {millimetres(filler)}, so none needs filler."]
  }

  var lines: List<Text> = ["Gaps over {millimetres(filler)}, which need filler:"]
  for i, gap in gaps { lines.push(describe_gap(i + 1, gap)) }
  lines
}

fn describe_gap(number: Int, gap: Gap) -> Text {
  size = "up to {millimetres(gap.widest)} wide, along {millimetres(gap.length)} of wall"
  "  F{number}, between points {gap.first} and {gap.last}: {size}"
}

fn how_to_slide(drift: Drift) -> Text {
  if drift == 0 { return "Slide it in square to the front edge." }
  side = if drift > 0 { "right" } else { "left" }
  degrees = (F64(drift.abs()) / F64(metre)).atan().to_degrees().to_fixed(1)
  "Slide it in {degrees}° to the {side} of square, which is {drift.abs()} sideways in each 1000."
}

expect how_to_slide(-35)
  == "Slide it in 2.0° to the left of square, which is 35 sideways in each 1000."

fn check_table(rows: [Row], tolerance: Length) -> Text {
  heading: List<Text> = ["Point", "A", "B", "C", "x", "y", "Off by", "Verdict"]
  unicode.format_table([heading] + table_cells(rows, tolerance), List.filled(7, :right))
}

fn table_cells(rows: [Row], tolerance: Length) -> List<List<Text>> {
  // Each row is one line, which begins with the point's number.
  claim result.size == rows.size
  claim every i, cells in result { cells.size > 0 and cells[0] == "{rows[i].number}" }

  // It gives the point's place and "off by", and says to remeasure it just if it's flagged.
  claim every i, cells in result {
    cells.size == 8
      and (cells[6] == "-" or cells[6] == millimetres(rows[i].off_by()))
      and cells[7].starts_with("REMEASURE") == rows[i].is_flagged(tolerance)
      and if rows[i].place() is some(place) {
        cells[4] == millimetres(place.x) and cells[5] == millimetres(place.y)
      }
  }

  rows.map(row => [
    "{row.number}",
    reading(row, :a),
    reading(row, :b),
    reading(row, :c),
    length_or_dash(row.place()?.x),
    length_or_dash(row.place()?.y),
    length_or_dash(if has_spare(row) { row.off_by() } else { none }),
    verdict(row, tolerance),
  ])
}

fn reading(row: Row, mark: Mark) -> Text {
  length_or_dash(row.readings.first_where(taken => taken.mark == mark)?.length)
}

fn length_or_dash(tenths: Int?) -> Text { tenths.map(value => millimetres(value)) else "-" }

fn has_spare(row: Row) -> Bool {
  row.fix.doubt is none and (has_spare_tape(row) or row.ties.size > 0)
}

fn has_spare_tape(row: Row) -> Bool { row.fix.unchecked.size < row.tapes.size }

fn verdict(row: Row, tolerance: Length) -> Text {
  if row.is_flagged(tolerance) { return "REMEASURE: {reason(row, tolerance)}" }
  if not has_spare(row) { return "unchecked: no spare reading" }
  if not has_spare_tape(row) { return "ok, but checked only along its tie" }
  if row.fix.unchecked.is_empty() { return "ok" }
  verb = if row.fix.unchecked.size == 1 { "is" } else { "are" }
  "ok, but {row.fix.unchecked.map(mark => mark.letter).join(" and ")} {verb} weakly checked"
}

fn reason(row: Row, tolerance: Length) -> Text {
  if row.fix.doubt is some(doubt) { return advice(doubt) }
  if row.misfit > tolerance { return "the readings disagree" }
  others = row.ties.filter(tie => tie.misfit > tolerance).map(tie => "{tie.other}")
  "its tie to {others.join(" and ")} disagrees"
}

table advice(doubt: Doubt) -> Str {
  :loose_marks       => "mark C makes no clear triangle with A and B, so check them, or move it"
  :too_few_readings  => "it needs readings from two marks"
  :tapes_do_not_meet => "the tapes don't meet"
  :flat_crossing     => "the tapes cross at under 20°"
  :two_places        => "it fits two places, so use the third mark, or say near or far"
  :wrong_side        => "its readings put it on the other side of A and B from its near or far"
  :in_front          =>
    "its readings put it in front of A and B, so check them and mark C's near or far, or say near"
}
