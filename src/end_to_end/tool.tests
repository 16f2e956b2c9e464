// What the tests in this folder share. They run the real main on a simulated machine.
import server/scenarios { read_file, run_command, write_file }
import ../main

pub fn with_tool(scene: fn()) { scenarios.run(main.main, autostart: false, scene) }

// `conclusion` is all that's printed after the check table.
pub fn expect_conclusion(survey: Str, exit_code: u8, conclusion: Str) {
  write_file("in", survey)
  run = run_command("in --out o --paper a1")
  expect run.exit_code == exit_code and run.stdout.ends_with("\n\n{conclusion}\n")
  plan = read_file("o/plan.svg") else {
    expect exit_code == 1 and template_count("o") == 0
    return
  }

  notes = conclusion.replace("'", "&#39;")
  expect exit_code == 0 and notes.lines().all(line => plan.contains(">{line}</text>"))
}

pub fn template_count(folder: Str) -> Int {
  var count = 0
  for number in 1..100 {
    if read_file("{folder}/template-{number.zero_pad(2)}.svg") is not none { count += 1 }
  }

  count
}

// The name and the text of each file that a job of up to three sheets can leave.
pub fn outputs(folder: Str) -> List<(Str, Text)> {
  [
    "check.txt", "survey.svg", "plan.svg", "template-01.svg", "template-02.svg", "template-03.svg",
  ].filter_map(name => read_file("{folder}/{name}").map(text => (name, text)))
}
