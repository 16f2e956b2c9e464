import cli
import io
import system
import ./checks
import ./locate
import ./parse
import ./report

// Rebuilds an alcove from tape measurements, and draws a countertop that slides into it.
data Options { survey: cli.File }

Options is cli.Cli { survey as "SURVEY" }

// Why a run stopped early.
type Failure { exit_code: u8, message: Text }

fn run(options: Options) -> u8 {
  text = io.read_text(options.survey.path()) catch e {
    fail Failure { exit_code: 2, message: "{e}" }
  }

  survey = parse.read_survey(text) catch e { fail Failure { exit_code: 2, message: e.message } }
  marks = locate.place_marks(survey) catch _ {
    message = "mark C has to make a clear triangle with A and B: check its distances, or move it"
    fail Failure { exit_code: 2, message }
  }

  rows = checks.check_points(survey, marks)
  tolerance = survey.settings.tolerance
  io.write_stdout(report.check_table(rows, tolerance)) catch e {
    fail Failure { exit_code: 3, message: "the output is incomplete: {e}" }
  }

  if rows.any(row => row.is_flagged(tolerance)) { 1 } else { 0 }
}

fn main() -> u8 {
  options = cli.read<Options>("countertop") catch e { return cli.report(e) }
  run(options) catch e {
    io.report(e.exit_code, "countertop: {system.unquoted_line(e.message)}")
  }
}
