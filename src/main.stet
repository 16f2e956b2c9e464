import cli
import io
import system
import ./folder
import ./job
import ./parse
import ./report
import ./sheets { Paper }

// Rebuilds an alcove from tape measurements, and draws a countertop that slides into it.
data Options {
  survey: cli.File,
  out: cli.File?,      // save the check table and the drawings in this folder
  paper: Paper = :a4,  // the size of the template sheets
}

Options is cli.Cli {
  survey as "SURVEY", out as "-o --out FOLDER", paper as "--paper"
}

// Only one function changes any file, so its claims cover all that's saved or removed.
claim never uses files except [files.read, folder.save]

// Why a run stopped early.
type Failure { exit_code: u8, message: Text }
  claim @exit_code >= 2

fn run(options: Options) -> u8 {
  // The job is worked out once, from the survey as it was read.
  claim job.work_out.calls.size <= 1
  claim before job.work_out(survey) { parse.read_survey returned survey }

  // A survey that could be read always replaces an earlier run's files, whatever came of it.
  claim after parse.read_survey(_) returned _ { options.out is none or folder.save called }
  claim if succeeds and options.out is some(out) {
    any job.work_out(_) returned done { folder.save(done, options.paper, out.path(), _) returned _ }
  }

  // It prints that job's report, and exits with 0 just if there's a counter.
  claim if succeeds {
    any job.work_out(_) returned done {
      io.write_stdout(report.full_report(done)) returned _
        and (result == 0) == (done.outcome is :ready(_, _))
    }
  }

  text = io.read_text(options.survey.path()) catch e {
    fail Failure { exit_code: 2, message: "{e}" }
  }

  survey = parse.read_survey(text) catch e { fail Failure { exit_code: 2, message: e.message } }
  done = job.work_out(survey)
  if options.out is some(out) {
    folder.save(done, options.paper, out.path(), options.survey.path()) catch e {
      fail match e {
        folder.SurveyInTheWay(clash) => Failure {
          exit_code: 2,
          message: "{clash.name} would replace the survey",
        }
        io.Error(reason) => Failure { exit_code: 3, message: "the output is incomplete: {reason}" }
      }
    }
  }

  io.write_stdout(report.full_report(done)) catch e {
    fail Failure { exit_code: 3, message: "the output is incomplete: {e}" }
  }

  if done.outcome is :ready(_, _) { 0 } else { 1 }
}

fn main() -> u8 {
  options = cli.read<Options>("countertop") catch e { return cli.report(e) }
  run(options) catch e {
    io.report(e.exit_code, "countertop: {system.unquoted_line(e.message)}")
  }
}
