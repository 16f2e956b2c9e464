// Sloping tapes, and the ties that check the depth and the width.
import server/scenarios { read_file, run_command, write_file }
import ./tool { expect_conclusion, with_tool }

// These tapes run from marks on the floor, 500 in front of an 1800 by 600 alcove, to points 900 up.
const sloping_survey =
  "mark B A=1500\n1 A=1040 B=1945\n2 A=1429 B=2178\n3 A=2178 B=1429\n4 A=1945 B=1040\n"

test "sloping tapes from two marks can't be seen, so the report and the plan warn of them"
    with scenarios {
  with_tool(() => {
    write_file("in", sloping_survey + "tie 1 4 1800")
    run = run_command("in --out o --paper a1")
    plan = read_file("o/plan.svg") else panic("the readings agree")
    expect run.stdout.contains("388.3 deep")
    expect [run.stdout, plan].all(text => text.contains("Cut it only if every tape was level"))
  })
}

test "a third mark, or ties from front to back, show that the tapes slope" with scenarios {
  survey = each(
    sloping_survey + "tie 1 2 600\ntie 3 4 600",
    sloping_survey
        .replace("B=1945", "B=1945 C=1682")
        .replace("B=2178", "B=2178 C=2124")
        .replace("B=1429", "B=1429 C=2124")
      + "mark C A=960.5 B=960.5 near",
  )
  with_tool(() => {
    write_file("in", survey)
    run = run_command("in")
    expect run.exit_code == 1 and run.stdout.ends_with("so that every tape is level.\n")
  })
}

// Both alcoves are about 600 deep. The first has sloping tapes, and the second a forgotten near.
test "if no tie checks the depth, the report and the plan say what to measure" with scenarios {
  (survey, size, measurement) = each(
    (
      "mark B A=1400\n1 A=1100 B=1931\n2 A=1513 B=2193\n3 A=2193 B=1513\n4 A=1931 B=1100\n",
      "1791.6 wide and 414.2 deep",
      "point 1 to point 2 is 418.0",
    ),
    (
      "mark B A=1000\n1 A=224 B=1118\n2 A=402 B=1163\n3 A=1169 B=421\n4 A=1118 B=224\n",
      "1193.6 wide and 206.6 deep",
      "point 4 to point 3 is 209.8",
    ),
  )
  line = "No tie checks the depth, so check that {measurement} before cutting."
  with_tool(() => {
    write_file("in", survey)
    run = run_command("in --out o --paper a1")
    plan = read_file("o/plan.svg") else panic("the readings agree")
    expect run.exit_code == 0 and run.stdout.contains(size)
    expect run.stdout.contains("with the marks at the counter's height.\n{line}\n")
    expect plan.contains(">{line}</text>")
  })
}

test "if no tie checks the width, the report and the plan say what to measure" with scenarios {
  survey = """
    mark B A=1780
    1 A=600 B=1897.4
    2 A=1200 B=2163.3
    3 A=2163.3 B=1200
    4 A=1897.4 B=600
    tie 1 2 600
    """
  with_tool(() => expect_conclusion(survey, 0, """
    Counter: 1814.2 wide and 597.1 deep overall.
    It keeps 3.0 clear of the walls, in place and on the way in.
    Slide it in square to the front edge.
    Its front left corner ends up 3.0 to the right of point 1, and 0.0 behind it.
    Cut it only if every tape was level, with the marks at the counter's height.
    No tie checks the width, so check that point 1 to point 4 is 1820.2 before cutting.
    No gap is over 6.0, so none needs filler.
    """))
}

test "a tie over half of the width checks it" with scenarios {
  survey = """
    mark B A=1800
    1 A=600 B=1897.4
    2 A=1200 B=2163.3
    3 A=1500 B=1500
    4 A=2163.3 B=1200
    5 A=1897.4 B=600
    tie 2 3 900
    """
  with_tool(() => expect_conclusion(survey, 0, """
    Counter: 1794.0 wide and 597.0 deep overall.
    It keeps 3.0 clear of the walls, in place and on the way in.
    Slide it in square to the front edge.
    Its front left corner ends up 3.0 to the right of point 1, and 0.0 behind it.
    Cut it only if every tape was level, with the marks at the counter's height.
    No tie checks the depth, so check that point 1 to point 2 is 600.0 before cutting.
    No gap is over 6.0, so none needs filler.
    """))
}
