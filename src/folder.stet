// The files that a job puts in the output folder.
import io
import ./counter { Counter }
import ./gaps { Gap }
import ./job { Job }
import ./plan
import ./report
import ./sheets { Paper }
import ./survey_map
import ./template

pub data SurveyInTheWay { name: Text }

// Whether a run may have written a file of this name.
fn is_output(name: Str) -> Bool {
  if name is "check.txt" | "survey.svg" | "plan.svg" { return true }
  digits = name.strip_prefix("template-")?.strip_suffix(".svg") else return false
  digits.size >= 2 and digits.parse_digits(10) is some(number) and number >= 1
}

// Replaces all that an earlier run wrote, so that nothing out of date is left to cut from.
pub fn save(job: Job, paper: Paper, folder: Path, survey_file: Path) {
  claim never uses files except [files.read, io.make_folders, io.lock, discard, put]

  // Nothing is saved until all that an earlier run left has gone, and no other file is removed.
  claim before put(into, _, _) { into == folder and is_cleared(folder) }
  claim before discard(from, name) { from == folder and is_output(name) and put never called }

  // There's nothing to cut from while a point is flagged.
  claim before put(_, name, _) {
    name is "check.txt" | "survey.svg" or job.flagged().is_empty()
  }

  // A later run will remove whatever this one saves.
  claim before put(_, name, _) { is_output(name) }

  claim if succeeds { put(folder, "check.txt", report.full_report(job)) returned _ }
  claim if succeeds and job.outcome is :ready(counter, gaps) {
    save_templates(job.survey.settings.job, counter, gaps, paper, folder) returned _
      and put(
        folder,
        "plan.svg",
        plan.draw(job.survey.settings.job, counter, gaps, report.conclusion(job)),
      ) returned _
  }

  io.make_folders(folder)
  _lock = io.lock("{folder}/")
  stale = io.list_names(folder).filter(name => is_output(name))
  for name in stale {
    if io.is_same_file(path_in(folder, name), survey_file) { fail SurveyInTheWay { name } }
  }

  discard(folder, "plan.svg")
  for at, name in stale {
    invariant every gone in stale[..at] { discard(folder, gone) returned _ }

    discard(folder, name)
  }

  put(folder, "check.txt", report.full_report(job))
  put(folder, "survey.svg", survey_map.draw(job))
  :ready(counter, gaps) = job.outcome else return
  job_name = job.survey.settings.job
  save_templates(job_name, counter, gaps, paper, folder)

  // This comes last, so a folder that has a plan has everything.
  put(folder, "plan.svg", plan.draw(job_name, counter, gaps, report.conclusion(job)))
}

spec fn is_cleared(folder: Path) -> Bool {
  any io.list_names(listed) returned names {
    listed == folder
      and every name in names { not is_output(name) or discard(folder, name) returned _ }
  }
}

fn save_templates(job_name: Str, counter: Counter, gaps: [Gap], paper: Paper, folder: Path) {
  // Every sheet is saved, under its own number.
  claim if succeeds {
    pages = sheets.pages_for(counter.pieces, paper)
    every index in 0..pages.size {
      put(
        folder,
        sheet_name(index, pages.size),
        template.draw(job_name, counter, gaps, pages, index),
      ) returned _
    }
  }

  pages = sheets.pages_for(counter.pieces, paper)
  for index in 0..pages.size {
    put(folder, sheet_name(index, pages.size), template.draw(job_name, counter, gaps, pages, index))
  }
}

fn sheet_name(index: Size, count: Size) -> Text {
  claim is_output(result)

  "template-{(index + 1).zero_pad(max("{count}".size, 2))}.svg"
}

fn path_in(folder: Path, name: Str) -> Path { "{folder}/{name}" }

fn put(folder: Path, name: Str, contents: Str) {
  claim never uses files except [io.save]
  claim before io.save(path, saved, _) { path == path_in(folder, name) and saved == contents.bytes }
  claim if succeeds { io.save returned _ }

  io.save(path_in(folder, name), contents)
}

fn discard(folder: Path, name: Str) {
  claim never uses files except [io.remove]
  claim before io.remove(path, _) { path == path_in(folder, name) }
  claim if succeeds { io.remove returned _ }

  io.remove(path_in(folder, name))
}
