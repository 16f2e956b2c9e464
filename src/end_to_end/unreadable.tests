// Surveys that can't be read.
import server/scenarios { CommandResult, run_command, write_file }
import ../surveys { plain_survey, splayed_survey }
import ./tool { with_tool }

test "a survey that can't be read is refused with 2" with scenarios {
  with_tool(() => {
    expect run_command("x")
      == CommandResult { exit_code: 2, stderr: "countertop: \"x\": no such file or folder\n" }
    write_file("bad", "mark B A=1000\n1 A=5 B=6\n1 A=7 B=8\n")
    expect run_command("bad")
      == CommandResult { exit_code: 2, stderr: "countertop: line 3: point 1 is listed twice\n" }
  })
}

test "a length in metres makes the survey unreadable" with scenarios {
  with_tool(() => {
    write_file("in", plain_survey.replace("A=1800", "A=1.800"))
    expect run_command("in") == CommandResult {
      exit_code: 2,
      stderr: "countertop: line 1: `1.800` isn't a length from 0 to 100000 mm, with at most one decimal\n",
    }
  })
}

test "the same joint twice makes the survey unreadable" with scenarios {
  with_tool(() => {
    write_file("in", splayed_survey + "joint 900\njoint 900.0")
    expect run_command("in")
      == CommandResult { exit_code: 2, stderr: "countertop: line 7: joint 900.0 is given twice\n" }
  })
}

test "an overhang with a setback makes the survey unreadable" with scenarios {
  with_tool(() => {
    write_file("in", plain_survey + "overhang 30\nsetback 0")
    expect run_command("in") == CommandResult {
      exit_code: 2,
      stderr: "countertop: line 7: a survey can't have both `overhang` and `setback`\n",
    }
  })
}
