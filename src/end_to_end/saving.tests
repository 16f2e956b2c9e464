// The output folder: what a run saves, what it removes, and what it leaves alone.
import server/scenarios { CommandResult, check_concurrent, read_file, run_command, write_file }
import ../surveys { small_survey }
import ./tool { outputs, template_count, with_tool }

test "the folder gets the report, and a map that marks the flagged points" with scenarios {
  with_tool(() => {
    write_file("in", "job Fish & <chips>\n" + small_survey + "tie 2 3 820\n9 A=500")
    expect run_command("in --out o").stdout == read_file("o/check.txt")
    map = read_file("o/survey.svg") else panic("there's always a map")
    expect map.contains("<title>Fish &amp; &lt;chips&gt;: survey</title>")
    expect map.count("<circle class='red'") == 2 and map.count("<circle class='post'") == 2
    expect map.contains("Remeasure point 9: it needs readings from two marks.")
  })
}

test "a folder that can't be written exits with 3" with scenarios {
  with_tool(() => {
    write_file("in", small_survey)
    write_file("o", "a file")
    expect run_command("in --out o").exit_code == 3
  })
}

test "a flagged point takes away the plan and the templates that an earlier run drew"
    with scenarios {
  with_tool(() => {
    write_file("in", small_survey)
    expect run_command("in --out o").exit_code == 0 and read_file("o/plan.svg") is not none
    write_file("o/notes.txt", "mine")
    write_file("in", small_survey + "tie 2 3 820")
    expect run_command("in --out o").exit_code == 1 and read_file("o/plan.svg") is none
    expect template_count("o") == 0
    expect read_file("o/notes.txt") == "mine"
  })
}

test "a run with fewer sheets leaves none of the old ones" with scenarios {
  with_tool(() => {
    write_file("in", small_survey)
    expect run_command("in --out o").exit_code == 0 and template_count("o") == 9
    expect run_command("in --out o --paper a1").exit_code == 0 and template_count("o") == 2
  })
}

test "a run removes an earlier run's sheets, however many, and no other file" with scenarios {
  with_tool(() => {
    write_file("in", small_survey)
    expect run_command("in --out o --paper a1").exit_code == 0
    mine = ["template-.svg", "template-1a.svg", "template-01.svg.bak", "my-plan.svg", "plan.pdf"]
    for name in mine[..] + ["template-0123.svg"] { write_file("o/{name}", "old") }
    write_file("in", small_survey + "tie 2 3 820")
    expect run_command("in --out o").exit_code == 1 and read_file("o/template-0123.svg") is none
    expect mine.all(name => read_file("o/{name}") == "old")
  })
}

test "a user's drawing is kept if no run could have given a sheet its name" with scenarios {
  name = each("template-1.svg", "template-00.svg")
  with_tool(() => {
    write_file("in", small_survey)
    write_file(name, "mine")
    expect run_command("in --out . --paper a1").exit_code == 0 and read_file(name) == "mine"
  })
}

test "the survey is never overwritten" with scenarios {
  with_tool(() => {
    write_file("check.txt", small_survey)
    expect run_command("check.txt --out .")
      == CommandResult { exit_code: 2, stderr: "countertop: check.txt would replace the survey\n" }
    expect read_file("check.txt") == small_survey
  })
}

test "a survey that can't be read leaves the folder as it was" with scenarios {
  with_tool(() => {
    write_file("in", small_survey)
    expect run_command("in --out o --paper a1").exit_code == 0
    before = outputs("o")
    write_file("in", small_survey + each("5 A=1,5", "mark C A=400 B=401"))
    expect run_command("in --out o").exit_code == 2 and outputs("o") == before
  })
}

test "two runs at once never mix their sheets" with scenarios {
  (first, second) = each(("in", "flagged"), ("flagged", "in"))
  with_tool(() => {
    write_file("in", small_survey)
    write_file("flagged", small_survey + "tie 2 3 820")
    check_concurrent("{first} --out o --paper a1", "{second} --out o --paper a1")
  })
}

test "wherever a run is cut short, the folder never mixes two jobs or has a plan without its sheets"
    with scenarios {
  set_time_limit(120s)
  second = "job Bar\n" + small_survey + each("tie 2 3 820", "setback 300")
  with_tool(() => {
    write_file("first", "job Till\n" + small_survey)
    write_file("second", second)
    expect run_command("first --out o --paper a1").exit_code == 0
    finished = run_command("second --out whole --paper a1")
    (before, after) = (outputs("o"), outputs("whole"))

    run = simulate(() => run_command("second --out o --paper a1"))
    left = outputs("o")
    expect left.all(file => before.has(file)) or left.all(file => after.has(file))
    if read_file("o/plan.svg") is not none { expect left == before or left == after }
    if run.stdout.contains("Verdict") { expect left == after }

    expect run_command("second --out o --paper a1") == finished and outputs("o") == after
  })
}
