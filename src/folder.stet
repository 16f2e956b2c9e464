// The files that a job puts in the output folder.
import io
import ./job { Job }
import ./plan
import ./report
import ./sheets { Paper }
import ./survey_map
import ./template

pub data SurveyInTheWay { name: Text }

// Whether a run may have written a file of this name.
fn is_output(name: Str) -> Bool {
  sheet_number = name.strip_prefix("template-")?.strip_suffix(".svg")?.parse_digits(10)
  name is "check.txt" | "survey.svg" | "plan.svg" or sheet_number is not none
}

// Replaces all that an earlier run wrote, so that nothing out of date is left to cut from.
pub fn save(job: Job, paper: Paper, folder: Path, survey_file: Path) {
  io.make_folders(folder)
  _lock = io.lock("{folder}/")
  stale = io.list_names(folder).filter(name => is_output(name))
  for name in stale {
    if io.is_same_file("{folder}/{name}", survey_file) { fail SurveyInTheWay { name } }
  }

  io.remove("{folder}/plan.svg")
  for name in stale { io.remove("{folder}/{name}") }
  io.save("{folder}/check.txt", report.full_report(job))
  io.save("{folder}/survey.svg", survey_map.draw(job))
  :ready(counter, gaps) = job.outcome else return
  job_name = job.survey.settings.job
  pages = sheets.lay_out(counter.edges(), paper)
  digits = max("{pages.size}".size, 2)
  for index in 0..pages.size {
    number = (index + 1).zero_pad(digits)
    io.save("{folder}/template-{number}.svg", template.draw(job_name, counter, gaps, pages, index))
  }

  // This comes last, so a folder that has a plan has everything.
  io.save("{folder}/plan.svg", plan.draw(job_name, counter, gaps, report.conclusion(job)))
}
