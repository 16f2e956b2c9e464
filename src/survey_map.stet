// Draws the marks and the points as they were located, to show the crew what to measure again.
import markup
import vectors { vec2 }
import ./geometry { bounds_of }
import ./job { Job }
import ./report
import ./survey { Mark }
import ./svg { Labels, View }

pub fn draw(job: Job) -> Text {
  marks = Mark.all.filter_map(mark => job.marks.place(mark))
  rows = job.rows.filter(row => row.place() is not none)
  places = rows.filter_map(row => row.place())
  view = View.fitting(bounds_of(marks + places), vec2(30.0, 44.0), vec2(237.0, 120.0))
  spots = view.all(places)
  title = "{job.survey.settings.job}: survey"
  var labels = Labels.new()
  var body: List<Html> = [
    svg.text("title", vec2(15.0, 17.0), title),
    svg.text("note", vec2(15.0, 24.0), "The points as they were located. Don't cut from this."),
    svg.shape("baseline", view.all(marks)),
    svg.line("wall", spots),
  ]

  // Flagged points go first, so that they get labels even where it's crowded.
  for is_flagged in [true, false] {
    for i, row in rows {
      if row.is_flagged(job.survey.settings.tolerance) != is_flagged { continue }
      if is_flagged {
        for tape in row.tapes { body.push(svg.line("tape", [view.at(tape.from), spots[i]])) }
      }

      class = if is_flagged { "red" } else { "post" }
      body.push(svg.circle(class, spots[i], if is_flagged { 1.3 } else { 0.7 }))
      body.push(labels.add(class, spots[i], svg.outward(spots, i), "{row.number}"))
    }
  }

  for i, spot in view.all(marks) {
    body.push(svg.cross("mark", spot, 2.5))
    body.push(labels.add("blue", spot, vec2(0.6, 0.8), Mark.all[i].letter))
  }

  notes = report.problems(job)
  body.push(svg.paragraph("red", vec2(15.0, 186.0), notes))
  height = max(210.0, 196.0 + svg.line_height * F64(notes.size))
  svg.page(vec2(297.0, height), title, body)
}
