// The files that a job puts in the output folder.
import io
import ./job { Job }
import ./plan
import ./report
import ./survey_map

pub data SurveyInTheWay { name: Text }

// Whether a run may have written a file of this name.
fn is_output(name: Str) -> Bool { name is "check.txt" | "survey.svg" | "plan.svg" }

// Replaces all that an earlier run wrote, so that nothing out of date is left to cut from.
pub fn save(job: Job, folder: Path, survey_file: Path) {
  io.make_folders(folder)
  _lock = io.lock("{folder}/")
  stale = io.list_names(folder).filter(name => is_output(name))
  for name in stale {
    if io.is_same_file("{folder}/{name}", survey_file) { fail SurveyInTheWay { name } }
  }

  for name in stale { io.remove("{folder}/{name}") }
  io.save("{folder}/check.txt", report.full_report(job))
  io.save("{folder}/survey.svg", survey_map.draw(job))
  :ready(counter, gaps) = job.outcome else return
  job_name = job.survey.settings.job
  io.save("{folder}/plan.svg", plan.draw(job_name, counter, gaps, report.conclusion(job)))
}
