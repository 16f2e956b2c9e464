// These tests run the real main on a simulated machine.
import server/scenarios { CommandResult, check_concurrent, read_file, run_command, write_file }
import ./surveys { deep_survey, long_survey, plain_survey, small_survey, splayed_survey }

fn with_tool(scene: fn()) { scenarios.run(main, autostart: false, scene) }

test "a survey that can't be read is refused with 2" with scenarios {
  with_tool(() => {
    expect run_command("x")
      == CommandResult { exit_code: 2, stderr: "countertop: \"x\": no such file or folder\n" }
    write_file("bad", "mark B A=1000\n1 A=5 B=6\n1 A=7 B=8\n")
    expect run_command("bad")
      == CommandResult { exit_code: 2, stderr: "countertop: line 3: point 1 is listed twice\n" }
  })
}

test "the check table has a line for every point, whatever is wrong with it" with scenarios {
  with_tool(() => {
    write_file(
      "in",
      """
        mark B A=1600
        mark C A=1000 B=1000 near
        10 A=0 B=1600
        3 A=600 B=1709
        7 A=1000 B=1000 C=1200
        8 A=1000 B=1000 C=1210
        40 A=700 B=700
        2 C=900
        5 A=2022.4 B=500 C=1500
        """,
    )
    run = run_command("in")
    expect run.exit_code == 1
    expect run.stdout.contains("""
      Point       A       B       C       x      y  Off by  Verdict
         10     0.0  1600.0       -     0.0    0.0     0.0  ok
          3   600.0  1709.0       -    -0.2  600.0       -  unchecked: no spare reading
          7  1000.0  1000.0  1200.0   800.0  600.0     0.0  ok
          8  1000.0  1000.0  1210.0   800.0  600.0    12.1  REMEASURE: the readings disagree
         40   700.0   700.0       -       -      -       -  REMEASURE: the tapes don't meet
          2       -       -   900.0       -      -       -  REMEASURE: it needs readings from two marks
          5  2022.4   500.0  1500.0  2000.0  300.0     0.0  ok, but A is weakly checked
      """)
  })
}

test "with two marks, ties are the spare measurements" with scenarios {
  with_tool(() => {
    write_file(
      "in",
      """
        mark B A=800
        1 A=600 B=1000
        2 A=1000 B=600
        3 A=800 B=0
        4 A=500 B=500
        tie 1 2 809
        tie 4 3 501
        """,
    )
    expect run_command("in").stdout.contains("""
      Point       A       B  C      x      y  Off by  Verdict
          1   600.0  1000.0  -    0.0  600.0     9.0  REMEASURE: its tie to 2 disagrees
          2  1000.0   600.0  -  800.0  600.0     9.0  REMEASURE: its tie to 1 disagrees
          3   800.0     0.0  -  800.0    0.0     1.0  ok
          4   500.0   500.0  -  400.0  300.0     1.0  ok, but checked only along its tie
      """)
  })
}

test "a sound survey gives a counter" with scenarios {
  with_tool(() => {
    write_file("in", "job Till\n" + small_survey)
    expect run_command("in") == CommandResult {
      stdout: """
        Till
        Lengths are in mm, and the tolerance is 3.0.
        x runs from mark A toward mark B, and y runs into the alcove.

        Point       A       B  C      x      y  Off by  Verdict
            1     0.0   800.0  -    0.0    0.0     0.0  ok
            2   600.0  1000.0  -    0.0  600.0       -  unchecked: no spare reading
            3  1000.0   600.0  -  800.0  600.0       -  unchecked: no spare reading
            4   800.0     0.0  -  800.0    0.0     0.0  ok

        Counter: 794.0 wide and 597.0 deep overall.
        It keeps 3.0 clear of the walls, in place and on the way in.
        Slide it in square to the front edge.
        Its front left corner ends up 3.0 to the right of point 1, and 0.0 behind it.
        Cut it only if every tape was level, with the marks at the counter's height.
        No tie checks the depth, so check that point 1 to point 2 is 600.0 before cutting.
        No tie checks the width, so check that point 1 to point 4 is 800.0 before cutting.
        No gap is over 6.0, so none needs filler.

        """,
    }
  })
}

test "a survey that gives no counter says what to do, and exits with 1" with scenarios {
  (extra_lines, advice) = each(
    ("5 A=700", "No counter: remeasure point 5.\n"),
    ("tie 1 3 900\ntie 2 4 900", "check the distances between the marks first.\n"),
    ("setback 700", "leave no room for one.\n"),
    ("5 A=0 B=800", "the two front points are in the same place.\n"),
    ("5 A=1000 B=1000", "the wall after point 2 crosses the wall after point 4.\n"),
  )
  with_tool(() => {
    write_file("in", small_survey + extra_lines)
    run = run_command("in")
    expect run.exit_code == 1 and run.stdout.contains(advice)
  })
}

// These tapes run from marks on the floor, 500 in front of an 1800 by 600 alcove, to points 900 up.
const sloping_survey =
  "mark B A=1500\n1 A=1040 B=1945\n2 A=1429 B=2178\n3 A=2178 B=1429\n4 A=1945 B=1040\n"

test "sloping tapes from two marks can't be seen, so the report and the plan warn of them"
    with scenarios {
  with_tool(() => {
    write_file("in", sloping_survey + "tie 1 4 1800")
    run = run_command("in --out o --paper a1")
    plan = read_file("o/plan.svg") else panic("the readings agree")
    expect run.stdout.contains("388.3 deep")
    expect [run.stdout, plan].all(text => text.contains("Cut it only if every tape was level"))
  })
}

test "a third mark, or ties from front to back, show that the tapes slope" with scenarios {
  survey = each(
    sloping_survey + "tie 1 2 600\ntie 3 4 600",
    sloping_survey
        .replace("B=1945", "B=1945 C=1682")
        .replace("B=2178", "B=2178 C=2124")
        .replace("B=1429", "B=1429 C=2124")
      + "mark C A=960.5 B=960.5 near",
  )
  with_tool(() => {
    write_file("in", survey)
    run = run_command("in")
    expect run.exit_code == 1 and run.stdout.ends_with("so that every tape is level.\n")
  })
}

test "the report names the point that widened the clearance" with scenarios {
  with_tool(() => {
    write_file("in", deep_survey + "clearance 300")
    expect run_command("in").stdout.contains("no room for one.\nThe clearance is over 300.0, as")
    write_file("in", deep_survey)
    report = run_command("in").stdout
    expect report.contains("It keeps 5.1 clear")
      and report.contains(
        "The clearance is over 3.0, as the tapes that fix point 2 cross at a narrow angle.\n"
      )
  })
}

test "the report lists the gaps that need filler" with scenarios {
  with_tool(() => {
    write_file("in", small_survey + "filler 2")
    expect run_command("in").stdout.ends_with("""
      Gaps over 2.0, which need filler:
        F1, between points 1 and 4: up to 4.2 wide, along 2000.0 of wall

      """)
  })
}

test "the folder gets the report, and a map that marks the flagged points" with scenarios {
  with_tool(() => {
    write_file("in", "job Fish & <chips>\n" + small_survey + "tie 2 3 820\n9 A=500")
    expect run_command("in --out o").stdout == read_file("o/check.txt")
    map = read_file("o/survey.svg") else panic("there's always a map")
    expect map.contains("<title>Fish &amp; &lt;chips&gt;: survey</title>")
    expect map.count("<circle class='red'") == 2 and map.count("<circle class='post'") == 2
    expect map.contains("Remeasure point 9: it needs readings from two marks.")
  })
}

test "the survey is never overwritten" with scenarios {
  with_tool(() => {
    write_file("check.txt", small_survey)
    expect run_command("check.txt --out .")
      == CommandResult { exit_code: 2, stderr: "countertop: check.txt would replace the survey\n" }
    expect read_file("check.txt") == small_survey
  })
}

test "a folder that can't be written exits with 3" with scenarios {
  with_tool(() => {
    write_file("in", small_survey)
    write_file("o", "a file")
    expect run_command("in --out o").exit_code == 3
  })
}

test "a flagged point takes away the plan and the templates that an earlier run drew"
    with scenarios {
  with_tool(() => {
    write_file("in", small_survey)
    expect run_command("in --out o").exit_code == 0 and read_file("o/plan.svg") is not none
    write_file("o/notes.txt", "mine")
    write_file("in", small_survey + "tie 2 3 820")
    expect run_command("in --out o").exit_code == 1 and read_file("o/plan.svg") is none
    expect template_count("o") == 0
    expect read_file("o/notes.txt") == "mine"
  })
}

fn template_count(folder: Str) -> Int {
  var count = 0
  for number in 1..100 {
    if read_file("{folder}/template-{number.zero_pad(2)}.svg") is not none { count += 1 }
  }

  count
}

test "a run with fewer sheets leaves none of the old ones" with scenarios {
  with_tool(() => {
    write_file("in", small_survey)
    expect run_command("in --out o").exit_code == 0 and template_count("o") == 9
    expect run_command("in --out o --paper a1").exit_code == 0 and template_count("o") == 2
  })
}

test "two runs at once never mix their sheets" with scenarios {
  (first, second) = each(("in", "flagged"), ("flagged", "in"))
  with_tool(() => {
    write_file("in", small_survey)
    write_file("flagged", small_survey + "tie 2 3 820")
    check_concurrent("{first} --out o --paper a1", "{second} --out o --paper a1")
  })
}

// The name and the text of each file that a job of up to three sheets can leave.
fn outputs(folder: Str) -> List<(Str, Text)> {
  [
    "check.txt", "survey.svg", "plan.svg", "template-01.svg", "template-02.svg", "template-03.svg",
  ].filter_map(name => read_file("{folder}/{name}").map(text => (name, text)))
}

test "wherever a run is cut short, the folder never mixes two jobs or has a plan without its sheets"
    with scenarios {
  set_time_limit(120s)
  second = "job Bar\n" + small_survey + each("tie 2 3 820", "setback 300")
  with_tool(() => {
    write_file("first", "job Till\n" + small_survey)
    write_file("second", second)
    expect run_command("first --out o --paper a1").exit_code == 0
    finished = run_command("second --out whole --paper a1")
    (before, after) = (outputs("o"), outputs("whole"))

    run = simulate(() => run_command("second --out o --paper a1"))
    left = outputs("o")
    expect left.all(file => before.has(file)) or left.all(file => after.has(file))
    if read_file("o/plan.svg") is not none { expect left == before or left == after }
    if run.stdout.contains("Verdict") { expect left == after }

    expect run_command("second --out o --paper a1") == finished and outputs("o") == after
  })
}

test "a run removes an earlier run's sheets, however many, and no other file" with scenarios {
  with_tool(() => {
    write_file("in", small_survey)
    expect run_command("in --out o --paper a1").exit_code == 0
    mine = ["template-.svg", "template-1a.svg", "template-01.svg.bak", "my-plan.svg", "plan.pdf"]
    for name in mine[..] + ["template-0123.svg"] { write_file("o/{name}", "old") }
    write_file("in", small_survey + "tie 2 3 820")
    expect run_command("in --out o").exit_code == 1 and read_file("o/template-0123.svg") is none
    expect mine.all(name => read_file("o/{name}") == "old")
  })
}

test "a survey that can't be read leaves the folder as it was" with scenarios {
  with_tool(() => {
    write_file("in", small_survey)
    expect run_command("in --out o --paper a1").exit_code == 0
    before = outputs("o")
    write_file("in", small_survey + each("5 A=1,5", "mark C A=400 B=401"))
    expect run_command("in --out o").exit_code == 2 and outputs("o") == before
  })
}

test "the report blames a wide clearance on the tie that caused it" with scenarios {
  survey = each(deep_survey, small_survey) + "tolerance 10\ntie 1 4 809"
  with_tool(() => {
    write_file("in", survey)
    report = run_command("in").stdout
    expect report.contains("It keeps 9.0 clear") and not report.contains("narrow angle")
    expect report.contains("The clearance is over 3.0, as the measurements to point 1 disagree.\n")
  })
}

test "marks that disagree flag every point, and take away an earlier run's plan" with scenarios {
  mark = each("mark C A=300 B=400 near\n", "mark C A=400 B=401 near\n")
  with_tool(() => {
    write_file("in", small_survey)
    expect run_command("in --out o --paper a1").exit_code == 0
    write_file("in", mark + small_survey.replace("B=600", "B=600 C=900"))
    run = run_command("in --out o")
    expect read_file("o/plan.svg") is none and template_count("o") == 0
    expect run.exit_code == 1 and run.stdout.count("REMEASURE: mark C") == 4
    expect run.stdout.contains("3  1000.0   600.0  900.0  -  -")
  })
}

test "a user's drawing is kept if no run could have given a sheet its name" with scenarios {
  name = each("template-1.svg", "template-00.svg")
  with_tool(() => {
    write_file("in", small_survey)
    write_file(name, "mine")
    expect run_command("in --out . --paper a1").exit_code == 0 and read_file(name) == "mine"
  })
}

// Mark C is really near.
test "a wrong word on mark C flags the points that it puts in front of A and B" with scenarios {
  with_tool(() => {
    write_file(
      "in",
      """
        mark B A=1400
        mark C A=1063 B=1063 far
        1 A=447 B=1649 C=1500
        2 A=1020 B=1887
        3 A=1887 B=1020
        4 A=1649 B=447 C=1500
        """,
    )
    run = run_command("in")
    expect run.exit_code == 1
    expect run.stdout.ends_with("""
      Point       A       B       C       x       y  Off by  Verdict
          1   447.0  1649.0  1500.0  -199.8  -399.9       -  REMEASURE: its readings put it in front of A and B, so check them and mark C's near or far, or say near
          2  1020.0  1887.0       -  -200.1  1000.2       -  unchecked: no spare reading
          3  1887.0  1020.0       -  1600.1  1000.2       -  unchecked: no spare reading
          4  1649.0   447.0  1500.0  1599.8  -399.9       -  REMEASURE: its readings put it in front of A and B, so check them and mark C's near or far, or say near

      No counter: remeasure points 1, 4.

      """)
  })
}

// Point 1's reading from C should be 1500.
test "a wrong reading that fits a point's mirror image flags it, with no near or far"
    with scenarios {
  with_tool(() => {
    write_file(
      "in",
      """
        mark B A=1400
        mark C A=1063 B=1063 near
        1 A=447 B=1649 C=985
        2 A=1009 B=1878 C=2002
        3 A=1888 B=1029 C=2019
        4 A=1649 B=447 C=1500
        """,
    )
    run = run_command("in")
    expect run.exit_code == 1
    expect run.stdout.ends_with("""
      Point       A       B       C       x       y  Off by  Verdict
          1   447.0  1649.0   985.0  -200.0  -399.8       -  REMEASURE: its readings put it in front of A and B, so check them and mark C's near or far, or say near
          2  1009.0  1878.0  2002.0  -196.0   989.8     0.6  ok, but B is weakly checked
          3  1888.0  1029.0  2019.0  1594.9  1010.4     0.7  ok, but A is weakly checked
          4  1649.0   447.0  1500.0  1599.8   399.9     0.3  ok, but A is weakly checked

      No counter: remeasure point 1.

      """)
  })
}

// Both alcoves are about 600 deep. The first has sloping tapes, and the second a forgotten near.
test "if no tie checks the depth, the report and the plan say what to measure" with scenarios {
  (survey, size, measurement) = each(
    (
      "mark B A=1400\n1 A=1100 B=1931\n2 A=1513 B=2193\n3 A=2193 B=1513\n4 A=1931 B=1100\n",
      "1791.6 wide and 414.2 deep",
      "point 1 to point 2 is 418.0",
    ),
    (
      "mark B A=1000\n1 A=224 B=1118\n2 A=402 B=1163\n3 A=1169 B=421\n4 A=1118 B=224\n",
      "1193.6 wide and 206.6 deep",
      "point 4 to point 3 is 209.8",
    ),
  )
  line = "No tie checks the depth, so check that {measurement} before cutting."
  with_tool(() => {
    write_file("in", survey)
    run = run_command("in --out o --paper a1")
    plan = read_file("o/plan.svg") else panic("the readings agree")
    expect run.exit_code == 0 and run.stdout.contains(size)
    expect run.stdout.contains("with the marks at the counter's height.\n{line}\n")
    expect plan.contains(">{line}</text>")
  })
}

test "a slab that's large enough changes nothing, and a smaller one leaves nothing to cut from"
    with scenarios {
  with_tool(() => {
    write_file("in", long_survey)
    unlimited = run_command("in --out whole --paper a1")
    write_file("in", long_survey + "slab 3594 597")
    expect run_command("in --out o --paper a1") == unlimited and outputs("o") == outputs("whole")

    write_file("in", long_survey + "slab 3000 650")
    run = run_command("in --out o --paper a1")
    expect run.exit_code == 1 and read_file("o/plan.svg") is none and template_count("o") == 0
    expect run.stdout.ends_with(
      "reading\n\nNo counter: piece 1 is 3594.0 by 597.0, and the slab is 3000.0 by 650.0.\n"
    )
  })
}

// `conclusion` is all that's printed after the check table.
fn expect_conclusion(survey: Str, exit_code: u8, conclusion: Str) {
  write_file("in", survey)
  run = run_command("in --out o --paper a1")
  expect run.exit_code == exit_code and run.stdout.ends_with("\n\n{conclusion}\n")
  plan = read_file("o/plan.svg") else {
    expect exit_code == 1 and template_count("o") == 0
    return
  }

  notes = conclusion.replace("'", "&#39;")
  expect exit_code == 0 and notes.lines().all(line => plan.contains(">{line}</text>"))
}

test "each end piece reaches out to its splayed wall" with scenarios {
  with_tool(() => expect_conclusion(splayed_survey + "joint 1200\njoint 600", 0, """
    Counter: 2032.6 wide and 597.0 deep overall, in 3 pieces.
    It keeps 3.0 clear of the walls, in place and on the way in.
    Fit the pieces in this order:
    Piece 1: 716.3 wide and 597.0 deep overall.
      Slide it in 11.3° to the left of square, which is 200 sideways in each 1000.
      Its front left corner ends up 3.1 to the right of point 1, and 0.0 behind it.
    Piece 3: 716.3 wide and 597.0 deep overall.
      Slide it in 11.3° to the right of square, which is 200 sideways in each 1000.
      Its front left corner ends up 1200.0 to the right of point 1, and 0.0 behind it.
    Piece 2: 600.0 wide and 597.0 deep overall.
      Slide it in square to the front edge.
      Its front left corner ends up 600.0 to the right of point 1, and 0.0 behind it.
    Cut it only if every tape was level, with the marks at the counter's height.
    No tie checks the depth, so check that point 1 to point 2 is 611.9 before cutting.
    No tie checks the width, so check that point 1 to point 4 is 1800.0 before cutting.
    No gap is over 6.0, so none needs filler.
    """))
}

test "the right end leads where that gains width" with scenarios {
  with_tool(
    () => expect_conclusion(
      """
        mark B A=2000
        1 A=608.3 B=1992.5
        2 A=1202 B=2272.6
        3 A=2349.6 B=1200.2
        4 A=1992.5 B=608.3
        tie 1 2 600.7
        joint 1000
        """,
      0,
      """
        Counter: 1913.3 wide and 597.0 deep overall, in 2 pieces.
        It keeps 3.0 clear of the walls, in place and on the way in.
        Fit the pieces in this order:
        Piece 2: 916.3 wide and 597.0 deep overall.
          Slide it in 11.3° to the right of square, which is 200 sideways in each 1000.
          Its front left corner ends up 1000.0 to the right of point 1, and 0.0 behind it.
        Piece 1: 997.0 wide and 597.0 deep overall.
          Slide it in square to the front edge.
          Its front left corner ends up 3.0 to the right of point 1, and 0.0 behind it.
        Cut it only if every tape was level, with the marks at the counter's height.
        No tie checks the width, so check that point 1 to point 4 is 1800.0 before cutting.
        Gaps over 6.0, which need filler:
          F1, between points 1 and 3: up to 33.1 wide, along 565.8 of wall
        """,
    )
  )
}

test "the second end just gets past the first" with scenarios {
  with_tool(
    () => expect_conclusion(
      """
        mark B A=2400
        1 A=670.8 B=2184
        2 A=1200 B=2683.3
        3 A=2576.5 B=1206
        4 A=2184 B=670.8
        joint 840
        joint 959.5
        """,
      0,
      """
        Counter: 2211.4 wide and 597.0 deep overall, in 3 pieces.
        It keeps 3.0 clear of the walls, in place and on the way in.
        Fit the pieces in this order:
        Piece 1: 1135.1 wide and 597.0 deep overall.
          Slide it in 26.6° to the left of square, which is 500 sideways in each 1000.
          Its front left corner ends up 3.4 to the right of point 1, and 0.0 behind it.
        Piece 3: 956.8 wide and 597.0 deep overall.
          Slide it in 11.3° to the right of square, which is 200 sideways in each 1000.
          Its front left corner ends up 959.5 to the right of point 1, and 0.0 behind it.
        Piece 2: 119.5 wide and 597.0 deep overall.
          Slide it in square to the front edge.
          Its front left corner ends up 840.0 to the right of point 1, and 0.0 behind it.
        Cut it only if every tape was level, with the marks at the counter's height.
        No tie checks the depth, so check that point 1 to point 2 is 670.8 before cutting.
        No tie checks the width, so check that point 1 to point 4 is 1800.0 before cutting.
        Gaps over 6.0, which need filler:
          F1, between points 2 and 4: up to 63.8 wide, along 651.4 of wall
        """,
    )
  )
}

test "the slide, the clearance and the setback apply to every piece" with scenarios {
  with_tool(
    () => expect_conclusion(
      splayed_survey + "slide square\nclearance 8\nsetback 20\njoint 450\njoint 900\njoint 1350",
      0,
      """
        Counter: 1784.0 wide and 572.0 deep overall, in 4 pieces.
        It keeps 8.0 clear of the walls, in place and on the way in.
        Fit the pieces in this order:
        Piece 1: 442.0 wide and 572.0 deep overall.
          Slide it in square to the front edge.
          Its front left corner ends up 8.0 to the right of point 1, and 20.0 behind it.
        Piece 4: 442.0 wide and 572.0 deep overall.
          Slide it in square to the front edge.
          Its front left corner ends up 1350.0 to the right of point 1, and 20.0 behind it.
        Piece 2: 450.0 wide and 572.0 deep overall.
          Slide it in square to the front edge.
          Its front left corner ends up 450.0 to the right of point 1, and 20.0 behind it.
        Piece 3: 450.0 wide and 572.0 deep overall.
          Slide it in square to the front edge.
          Its front left corner ends up 900.0 to the right of point 1, and 20.0 behind it.
        Cut it only if every tape was level, with the marks at the counter's height.
        No tie checks the depth, so check that point 1 to point 2 is 611.9 before cutting.
        No tie checks the width, so check that point 1 to point 4 is 1800.0 before cutting.
        Gaps over 6.0, which need filler:
          F1, between points 1 and 4: up to 128.2 wide, along 3221.8 of wall
        """,
    )
  )
}

test "a joint brings a long counter down to exactly the slab's size" with scenarios {
  with_tool(() => expect_conclusion(long_survey + "slab 2097 597\njoint 1500", 0, """
    Counter: 3594.0 wide and 597.0 deep overall, in 2 pieces.
    It keeps 3.0 clear of the walls, in place and on the way in.
    Fit the pieces in this order:
    Piece 1: 1497.0 wide and 597.0 deep overall.
      Slide it in square to the front edge.
      Its front left corner ends up 3.0 to the right of point 1, and 0.0 behind it.
    Piece 2: 2097.0 wide and 597.0 deep overall.
      Slide it in square to the front edge.
      Its front left corner ends up 1500.0 to the right of point 1, and 0.0 behind it.
    Cut it only if every tape was level, with the marks at the counter's height.
    No tie checks the depth, so check that point 1 to point 2 is 600.0 before cutting.
    No tie checks the width, so check that point 1 to point 4 is 3600.0 before cutting.
    No gap is over 6.0, so none needs filler.
    """))
}

test "a joint that the pieces can't reach is the only reason given" with scenarios {
  with_tool(() => expect_conclusion(plain_survey + "joint 900\njoint 1799\nslab 800 650", 1, """
    No counter: the pieces can't meet at joint 1799.0.
    """))
}

test "the same joint twice makes the survey unreadable" with scenarios {
  with_tool(() => {
    write_file("in", splayed_survey + "joint 900\njoint 900.0")
    expect run_command("in")
      == CommandResult { exit_code: 2, stderr: "countertop: line 7: joint 900.0 is given twice\n" }
  })
}

test "an overhang makes the counter deeper, and no wider" with scenarios {
  with_tool(() => expect_conclusion(plain_survey + "overhang 30", 0, """
    Counter: 1794.0 wide and 627.0 deep overall.
    It keeps 3.0 clear of the walls, in place and on the way in.
    Slide it in square to the front edge.
    Its front left corner ends up 3.0 to the right of point 1, and 30.0 in front of it.
    Cut it only if every tape was level, with the marks at the counter's height.
    No tie checks the depth, so check that point 1 to point 2 is 600.0 before cutting.
    No tie checks the width, so check that point 1 to point 4 is 1800.0 before cutting.
    No gap is over 6.0, so none needs filler.
    """))
}

test "a counter with an overhang slides in on the same slant" with scenarios {
  survey = """
    mark B A=2000
    1 A=601.3 B=2049.8
    2 A=1210.6 B=2196.7
    3 A=2298.2 B=1200.7
    4 A=1935.4 B=621
    overhang 25.5
    """
  with_tool(() => expect_conclusion(survey, 0, """
    Counter: 1913.2 wide and 622.5 deep overall.
    It keeps 3.0 clear of the walls, in place and on the way in.
    Slide it in 11.3° to the right of square, which is 200 sideways in each 1000.
    Its front left corner ends up 3.1 to the right of point 1, and 25.5 in front of it.
    Cut it only if every tape was level, with the marks at the counter's height.
    No tie checks the depth, so check that point 1 to point 2 is 611.9 before cutting.
    No tie checks the width, so check that point 1 to point 4 is 1800.0 before cutting.
    No gap is over 6.0, so none needs filler.
    """))
}

test "an overhang doesn't lengthen a gap" with scenarios {
  survey = """
    mark B A=2000
    1 A=608.3 B=1992.5
    2 A=1214.9 B=2171.7
    3 A=2298.2 B=1200.7
    4 A=1992.5 B=608.3
    slide square
    overhang 100
    """
  with_tool(() => expect_conclusion(survey, 0, """
    Counter: 1793.6 wide and 697.0 deep overall.
    It keeps 3.0 clear of the walls, in place and on the way in.
    Slide it in square to the front edge.
    Its front left corner ends up 3.4 to the right of point 1, and 100.0 in front of it.
    Cut it only if every tape was level, with the marks at the counter's height.
    No tie checks the depth, so check that point 1 to point 2 is 606.7 before cutting.
    No tie checks the width, so check that point 1 to point 4 is 1800.0 before cutting.
    Gaps over 6.0, which need filler:
      F1, between points 2 and 4: up to 63.1 wide, along 629.0 of wall
    """))
}

test "every piece has the overhang" with scenarios {
  with_tool(() => expect_conclusion(splayed_survey + "joint 600\njoint 1200\noverhang 40", 0, """
    Counter: 2032.6 wide and 637.0 deep overall, in 3 pieces.
    It keeps 3.0 clear of the walls, in place and on the way in.
    Fit the pieces in this order:
    Piece 1: 716.3 wide and 637.0 deep overall.
      Slide it in 11.3° to the left of square, which is 200 sideways in each 1000.
      Its front left corner ends up 3.1 to the right of point 1, and 40.0 in front of it.
    Piece 3: 716.3 wide and 637.0 deep overall.
      Slide it in 11.3° to the right of square, which is 200 sideways in each 1000.
      Its front left corner ends up 1200.0 to the right of point 1, and 40.0 in front of it.
    Piece 2: 600.0 wide and 637.0 deep overall.
      Slide it in square to the front edge.
      Its front left corner ends up 600.0 to the right of point 1, and 40.0 in front of it.
    Cut it only if every tape was level, with the marks at the counter's height.
    No tie checks the depth, so check that point 1 to point 2 is 611.9 before cutting.
    No tie checks the width, so check that point 1 to point 4 is 1800.0 before cutting.
    No gap is over 6.0, so none needs filler.
    """))
}

test "the overhang has to fit the slab" with scenarios {
  with_tool(() => expect_conclusion(plain_survey + "overhang 30\nslab 3000 626.9", 1, """
    No counter: piece 1 is 1794.0 by 627.0, and the slab is 3000.0 by 626.9.
    """))
}

test "an overhang can just fill the slab, and adds nothing to a point's depth" with scenarios {
  survey = """
    mark B A=1800
    1 A=600 B=1897.4
    2 A=910 B=2017
    3 A=1200 B=2163.3
    4 A=2163.3 B=1200
    5 A=1897.4 B=600
    tie 1 2 310
    joint 800
    overhang 53
    slab 1000 650
    """
  with_tool(() => expect_conclusion(survey, 0, """
    Counter: 1794.0 wide and 650.0 deep overall, in 2 pieces.
    It keeps 3.0 clear of the walls, in place and on the way in.
    Fit the pieces in this order:
    Piece 1: 797.0 wide and 650.0 deep overall.
      Slide it in square to the front edge.
      Its front left corner ends up 3.0 to the right of point 1, and 53.0 in front of it.
    Piece 2: 997.0 wide and 650.0 deep overall.
      Slide it in square to the front edge.
      Its front left corner ends up 800.0 to the right of point 1, and 53.0 in front of it.
    Cut it only if every tape was level, with the marks at the counter's height.
    No tie checks the width, so check that point 1 to point 5 is 1800.0 before cutting.
    No gap is over 6.0, so none needs filler.
    """))
}

test "an overhang of 0 changes neither the report nor the drawings" with scenarios {
  survey = each(plain_survey, splayed_survey + "joint 600\njoint 1200\n")
  with_tool(() => {
    write_file("in", survey)
    level = run_command("in --out level --paper a1")
    write_file("in", survey + "overhang 0")
    expect run_command("in --out o --paper a1") == level and outputs("o") == outputs("level")
    expect level.stdout.contains("to the right of point 1, and 0.0 behind it.\n")
  })
}

test "an overhang with a setback makes the survey unreadable" with scenarios {
  with_tool(() => {
    write_file("in", plain_survey + "overhang 30\nsetback 0")
    expect run_command("in") == CommandResult {
      exit_code: 2,
      stderr: "countertop: line 7: a survey can't have both `overhang` and `setback`\n",
    }
  })
}

test "if no tie checks the width, the report and the plan say what to measure" with scenarios {
  survey = """
    mark B A=1780
    1 A=600 B=1897.4
    2 A=1200 B=2163.3
    3 A=2163.3 B=1200
    4 A=1897.4 B=600
    tie 1 2 600
    """
  with_tool(() => expect_conclusion(survey, 0, """
    Counter: 1814.2 wide and 597.1 deep overall.
    It keeps 3.0 clear of the walls, in place and on the way in.
    Slide it in square to the front edge.
    Its front left corner ends up 3.0 to the right of point 1, and 0.0 behind it.
    Cut it only if every tape was level, with the marks at the counter's height.
    No tie checks the width, so check that point 1 to point 4 is 1820.2 before cutting.
    No gap is over 6.0, so none needs filler.
    """))
}

test "a tie over half of the width checks it" with scenarios {
  survey = """
    mark B A=1800
    1 A=600 B=1897.4
    2 A=1200 B=2163.3
    3 A=1500 B=1500
    4 A=2163.3 B=1200
    5 A=1897.4 B=600
    tie 2 3 900
    """
  with_tool(() => expect_conclusion(survey, 0, """
    Counter: 1794.0 wide and 597.0 deep overall.
    It keeps 3.0 clear of the walls, in place and on the way in.
    Slide it in square to the front edge.
    Its front left corner ends up 3.0 to the right of point 1, and 0.0 behind it.
    Cut it only if every tape was level, with the marks at the counter's height.
    No tie checks the depth, so check that point 1 to point 2 is 600.0 before cutting.
    No gap is over 6.0, so none needs filler.
    """))
}

test "the gap beside a thin panel is measured across the gap" with scenarios {
  survey = """
    mark B A=1800
    1 A=600 B=1897.4
    2 A=1206 B=2064.6
    3 A=1500 B=1500
    4 A=1140.2 B=1140.2
    5 A=1154.4 B=1126
    6 A=1510.9 B=1489.3
    7 A=2264.2 B=1206
    8 A=1897.4 B=600
    """
  with_tool(() => expect_conclusion(survey, 0, """
    Counter: 1912.8 wide and 596.8 deep overall.
    It keeps 3.1 clear of the walls, in place and on the way in.
    Slide it in 11.3° to the right of square, which is 200 sideways in each 1000.
    Its front left corner ends up 3.3 to the right of point 1, and 0.0 behind it.
    Cut it only if every tape was level, with the marks at the counter's height.
    No tie checks the depth, so check that point 1 to point 2 is 611.9 before cutting.
    No tie checks the width, so check that point 1 to point 8 is 1800.0 before cutting.
    The clearance is over 3.0, as the tapes that fix point 7 cross at a narrow angle.
    Gaps over 6.0, which need filler:
      F1, between points 5 and 7: up to 101.2 wide, along 581.9 of wall
    """))
}

test "the counter behind a thin panel doesn't hide the gap in front of it" with scenarios {
  survey = """
    mark B A=1800
    1 A=600 B=1897.4
    2 A=1200.4 B=2138.4
    3 A=1500 B=1500
    4 A=1140.2 B=1140.2
    5 A=1144.9 B=1135.4
    6 A=1503.6 B=1496.4
    7 A=2188.4 B=1200.4
    8 A=1897.4 B=600
    filler 20
    """
  with_tool(() => expect_conclusion(survey, 0, """
    Counter: 1822.4 wide and 596.9 deep overall.
    It keeps 3.0 clear of the walls, in place and on the way in.
    Slide it in 2.7° to the right of square, which is 48 sideways in each 1000.
    Its front left corner ends up 3.1 to the right of point 1, and 0.0 behind it.
    Cut it only if every tape was level, with the marks at the counter's height.
    No tie checks the depth, so check that point 1 to point 2 is 600.8 before cutting.
    No tie checks the width, so check that point 1 to point 8 is 1800.0 before cutting.
    Gaps over 20.0, which need filler:
      F1, between points 5 and 7: up to 27.2 wide, along 153.7 of wall
    """))
}

test "a wall beside the overhang has a gap, unless it faces the room" with scenarios {
  survey = """
    mark B A=1800
    1 A=569.9 B=1907
    2 A=600.3 B=1916.4
    3 A=600 B=1897.4
    4 A=1200 B=2163.3
    5 A=2163.3 B=1200
    6 A=1897.4 B=600
    7 A=2184 B=670.8
    front 3 6
    overhang 40
    """
  with_tool(() => expect_conclusion(survey, 0, """
    Counter: 1793.4 wide and 636.7 deep overall.
    It keeps 3.3 clear of the walls, in place and on the way in.
    Slide it in square to the front edge.
    Its front left corner ends up 3.3 to the right of point 3, and 40.0 in front of it.
    Cut it only if every tape was level, with the marks at the counter's height.
    No tie checks the depth, so check that point 3 to point 4 is 600.0 before cutting.
    No tie checks the width, so check that point 3 to point 6 is 1800.0 before cutting.
    The clearance is over 3.0, as the tapes that fix point 7 cross at a narrow angle.
    Gaps over 6.0, which need filler:
      F1, between points 1 and 2: up to 23.4 wide, along 30.4 of wall
    """))
}

test "a gap runs past a front point, as far as the front edge" with scenarios {
  survey = """
    mark B A=1800
    1 A=404.5 B=1785.4
    2 A=400.1 B=1843.9
    3 A=600 B=1897.4
    4 A=1200 B=2163.3
    5 A=2163.3 B=1200
    6 A=1897.4 B=600
    front 3 6
    overhang 30
    slide square
    """
  with_tool(() => expect_conclusion(survey, 0, """
    Counter: 1734.0 wide and 627.0 deep overall.
    It keeps 3.0 clear of the walls, in place and on the way in.
    Slide it in square to the front edge.
    Its front left corner ends up 63.0 to the right of point 3, and 30.0 in front of it.
    Cut it only if every tape was level, with the marks at the counter's height.
    No tie checks the depth, so check that point 3 to point 4 is 600.0 before cutting.
    No tie checks the width, so check that point 3 to point 6 is 1800.0 before cutting.
    Gaps over 6.0, which need filler:
      F1, between points 2 and 5: up to 63.1 wide, along 687.0 of wall
    """))
}

test "a deep recess at one end doesn't stop the other end from slanting" with scenarios {
  survey = """
    mark B A=3300
    1 A=1523.2 B=3041.4
    2 A=2056.8 B=3457.2
    3 A=2900 B=2332.4
    4 A=3996.2 B=3605.6
    5 A=4161.7 B=3517.1
    6 A=2778.5 B=1664.3
    joint 700
    """
  with_tool(() => expect_conclusion(survey, 0, """
    Counter: 1912.8 wide and 1996.8 deep overall, in 2 pieces.
    It keeps 3.2 clear of the walls, in place and on the way in.
    Fit the pieces in this order:
    Piece 1: 816.0 wide and 596.7 deep overall.
      Slide it in 11.3° to the left of square, which is 200 sideways in each 1000.
      Its front left corner ends up 3.4 to the right of point 1, and 0.0 behind it.
    Piece 2: 1096.8 wide and 1996.8 deep overall.
      Slide it in square to the front edge.
      Its front left corner ends up 700.0 to the right of point 1, and 0.0 behind it.
    Cut it only if every tape was level, with the marks at the counter's height.
    No tie checks the depth, so check that point 6 to point 4 is 2022.4 before cutting.
    No tie checks the width, so check that point 1 to point 6 is 1800.0 before cutting.
    The clearance is over 3.0, as the tapes that fix point 5 cross at a narrow angle.
    No gap is over 6.0, so none needs filler.
    """))
}

test "an overhang beside a jamb trims that end, and keeps the order" with scenarios {
  survey = """
    mark B A=1800
    1 A=1000 B=2059.1
    2 A=1604.9 B=2503.1
    3 A=2483.9 B=1603.1
    4 A=2059.1 B=1000
    5 A=2003.6 B=910.1
    front 1 4
    joint 900
    overhang 30
    slab 1000 650
    filler 12
    """
  with_tool(() => expect_conclusion(survey, 0, """
    Counter: 1887.7 wide and 626.6 deep overall, in 2 pieces.
    It keeps 3.4 clear of the walls, in place and on the way in.
    Fit the pieces in this order:
    Piece 2: 991.1 wide and 626.5 deep overall.
      Slide it in 9.5° to the right of square, which is 167 sideways in each 1000.
      Its front left corner ends up 900.0 to the right of point 1, and 30.0 in front of it.
    Piece 1: 896.6 wide and 626.6 deep overall.
      Slide it in square to the front edge.
      Its front left corner ends up 3.4 to the right of point 1, and 30.0 in front of it.
    Cut it only if every tape was level, with the marks at the counter's height.
    No tie checks the depth, so check that point 1 to point 2 is 612.9 before cutting.
    No tie checks the width, so check that point 1 to point 4 is 1800.0 before cutting.
    The clearance is over 3.0, as the tapes that fix point 2 cross at a narrow angle.
    Gaps over 12.0, which need filler:
      F1, between points 1 and 3: up to 128.3 wide, along 685.9 of wall
    """))
}

test "a tie that's off by just the tolerance passes, and widens the clearance" with scenarios {
  with_tool(() => expect_conclusion(plain_survey + "tolerance 4\ntie 2 3 1804\ntie 3 4 600", 0, """
    Counter: 1792.0 wide and 596.0 deep overall.
    It keeps 4.0 clear of the walls, in place and on the way in.
    Slide it in square to the front edge.
    Its front left corner ends up 4.0 to the right of point 1, and 0.0 behind it.
    Cut it only if every tape was level, with the marks at the counter's height.
    The clearance is over 3.0, as the measurements to point 2 disagree.
    No gap is over 6.0, so none needs filler.
    """))
}

test "points to remeasure are named in the survey's order, each with its own reason"
    with scenarios {
  survey = plain_survey.replace("3 A=", "9 A=700 B=700\n7 A=1500\n3 A=") + "tie 1 4 1803.1"
  with_tool(() => expect_conclusion(survey, 1, """
    Point       A       B  C       x       y  Off by  Verdict
        1   600.0  1897.4  -     0.0   600.0     3.1  REMEASURE: its tie to 4 disagrees
        2  1200.0  2163.3  -     0.0  1200.0       -  unchecked: no spare reading
        9   700.0   700.0  -       -       -       -  REMEASURE: the tapes don't meet
        7  1500.0       -  -       -       -       -  REMEASURE: it needs readings from two marks
        3  2163.3  1200.0  -  1800.0  1200.0       -  unchecked: no spare reading
        4  1897.4   600.0  -  1800.0   600.0     3.1  REMEASURE: its tie to 1 disagrees

    No counter: remeasure points 1, 9, 7, 4.
    Most points are flagged, so check the distances between the marks first.
    Then check that the marks are at the counter's height, so that every tape is level.
    """))
}

test "points that are out of order give no counter if their walls cross" with scenarios {
  survey = """
    mark B A=1800
    1 A=600 B=1897.4
    3 A=2163.3 B=1200
    2 A=1200 B=2163.3
    4 A=1897.4 B=600
    """
  with_tool(() => expect_conclusion(survey, 1, """
    No counter: the wall after point 1 crosses the wall after point 2.
    List the points in their order along the walls.
    """))
}

test "points that run from right to left give no counter" with scenarios {
  survey = """
    mark B A=1800
    1 A=1897.4 B=600
    2 A=2163.3 B=1200
    3 A=1200 B=2163.3
    4 A=600 B=1897.4
    """
  with_tool(() => expect_conclusion(survey, 1, """
    No counter: the walls run from right to left.
    List the points from the left, with mark A on the left, and check mark C's near or far.
    """))
}

test "a setback that reaches the clearance leaves no room" with scenarios {
  with_tool(() => expect_conclusion(plain_survey + "setback 597", 1, """
    No counter: the clearance and the setback leave no room for one.
    """))
}

test "behind a hooked wall, a gap is as wide as its longest sight line, unless it's hidden"
    with scenarios {
  survey = """
    mark B A=2000
    1 A=611.9 B=1973.4
    2 A=908 B=2084.3
    3 A=905.5 B=2102.4
    4 A=707.1 B=2024.8
    5 A=700 B=2119
    6 A=1200 B=2332.4
    7 A=2264.2 B=1202.7
    8 A=2011.6 B=605.3
    slide square
    """
  (setting, filler, gap) = each(
    ("", "6.0", "2 and 7: up to 491.9 wide, along 933.1"),
    ("\nfiller 500", "500.0", "3 and 5: up to 500.1 wide, along 214.9"),
  )
  with_tool(() => expect_conclusion(survey + setting, 0, """
    Counter: 1794.0 wide and 597.0 deep overall.
    It keeps 3.0 clear of the walls, in place and on the way in.
    Slide it in square to the front edge.
    Its front left corner ends up 3.0 to the right of point 1, and 0.0 behind it.
    Cut it only if every tape was level, with the marks at the counter's height.
    No tie checks the depth, so check that point 1 to point 6 is 611.9 before cutting.
    No tie checks the width, so check that point 1 to point 8 is 1800.0 before cutting.
    Gaps over {filler}, which need filler:
      F1, between points {gap} of wall
    """))
}

test "a length in metres makes the survey unreadable" with scenarios {
  with_tool(() => {
    write_file("in", plain_survey.replace("A=1800", "A=1.800"))
    expect run_command("in") == CommandResult {
      exit_code: 2,
      stderr: "countertop: line 1: `1.800` isn't a length from 0 to 100000 mm, with at most one decimal\n",
    }
  })
}
