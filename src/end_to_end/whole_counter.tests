// A counter in one piece, its clearance, and the reasons that there may be none.
import server/scenarios { CommandResult, read_file, run_command, write_file }
import ../surveys { deep_survey, long_survey, plain_survey, small_survey }
import ./tool { expect_conclusion, outputs, template_count, with_tool }

test "a sound survey gives a counter" with scenarios {
  with_tool(() => {
    write_file("in", "job Till\n" + small_survey)
    expect run_command("in") == CommandResult {
      stdout: """
        Till
        Lengths are in mm, and the tolerance is 3.0.
        x runs from mark A toward mark B, and y runs into the alcove.

        Point       A       B  C      x      y  Off by  Verdict
            1     0.0   800.0  -    0.0    0.0     0.0  ok
            2   600.0  1000.0  -    0.0  600.0       -  unchecked: no spare reading
            3  1000.0   600.0  -  800.0  600.0       -  unchecked: no spare reading
            4   800.0     0.0  -  800.0    0.0     0.0  ok

        Counter: 794.0 wide and 597.0 deep overall.
        It keeps 3.0 clear of the walls, in place and on the way in.
        Slide it in square to the front edge.
        Its front left corner ends up 3.0 to the right of point 1, and 0.0 behind it.
        Cut it only if every tape was level, with the marks at the counter's height.
        No tie checks the depth, so check that point 1 to point 2 is 600.0 before cutting.
        No tie checks the width, so check that point 1 to point 4 is 800.0 before cutting.
        No gap is over 6.0, so none needs filler.

        """,
    }
  })
}

test "the example in README.md prints what it shows there" with scenarios {
  survey = """
    mark B A=1500                # from mark A to mark B
    mark C A=960 B=960 near      # optional: near is on the room's side of A and B, far is beyond

    1 A=492  B=1759 C=1416       # a point's number, and its distance from each mark
    2 A=1081 B=2015 C=1920
    3 A=1280 B=1338 C=1673
    4 A=1903 B=1050 C=1848
    5 A=1662 B=461               # two marks locate a point, and a third checks it

    tie 1 5 1800                 # optional: a spare measurement between two points above
    """
  with_tool(() => {
    write_file("in", survey)
    expect run_command("in --out o") == CommandResult {
      stdout: """
        Countertop
        Lengths are in mm, and the tolerance is 3.0.
        x runs from mark A toward mark B, and y runs into the alcove.

        Point       A       B       C       x       y  Off by  Verdict
            1   492.0  1759.0  1416.0  -200.7   449.2     1.0  ok, but B is weakly checked
            2  1081.0  2015.0  1920.0  -213.9  1059.6     2.3  ok, but B is weakly checked
            3  1280.0  1338.0  1673.0   699.4  1072.0     1.7  ok
            4  1903.0  1050.0  1848.0  1589.6  1046.2     1.6  ok
            5  1662.0   461.0       -  1599.9   450.0     0.6  ok, but checked only along its tie

        Counter: 1803.5 wide and 618.6 deep overall.
        It keeps 3.6 clear of the walls, in place and on the way in.
        Slide it in 1.0° to the left of square, which is 17 sideways in each 1000.
        Its front left corner ends up 3.7 to the right of point 1, and 0.0 behind it.
        Cut it only if every tape was level, with the marks at the counter's height.
        No tie checks the depth, so check that point 5 to point 3 is 1094.4 before cutting.
        The clearance is over 3.0, as the measurements to point 2 disagree.
        Gaps over 6.0, which need filler:
          F1, between points 1 and 3: up to 7.3 wide, along 45.0 of wall

        """,
    }
  })
}

test "the report names the point that widened the clearance" with scenarios {
  with_tool(() => {
    write_file("in", deep_survey + "clearance 300")
    expect run_command("in").stdout.contains("no room for one.\nThe clearance is over 300.0, as")
    write_file("in", deep_survey)
    report = run_command("in").stdout
    expect report.contains("It keeps 5.1 clear")
      and report.contains(
        "The clearance is over 3.0, as the tapes that fix point 2 cross at a narrow angle.\n"
      )
  })
}

test "the report blames a wide clearance on the tie that caused it" with scenarios {
  survey = each(deep_survey, small_survey) + "tolerance 10\ntie 1 4 809"
  with_tool(() => {
    write_file("in", survey)
    report = run_command("in").stdout
    expect report.contains("It keeps 9.0 clear") and not report.contains("narrow angle")
    expect report.contains("The clearance is over 3.0, as the measurements to point 1 disagree.\n")
  })
}

test "a tie that's off by just the tolerance passes, and widens the clearance" with scenarios {
  with_tool(() => expect_conclusion(plain_survey + "tolerance 4\ntie 2 3 1804\ntie 3 4 600", 0, """
    Counter: 1792.0 wide and 596.0 deep overall.
    It keeps 4.0 clear of the walls, in place and on the way in.
    Slide it in square to the front edge.
    Its front left corner ends up 4.0 to the right of point 1, and 0.0 behind it.
    Cut it only if every tape was level, with the marks at the counter's height.
    The clearance is over 3.0, as the measurements to point 2 disagree.
    No gap is over 6.0, so none needs filler.
    """))
}

test "a survey that gives no counter says what to do, and exits with 1" with scenarios {
  (extra_lines, advice) = each(
    ("5 A=700", "No counter: remeasure point 5.\n"),
    ("tie 1 3 900\ntie 2 4 900", "check the distances between the marks first.\n"),
    ("setback 700", "leave no room for one.\n"),
    ("5 A=0 B=800", "the two front points are in the same place.\n"),
    ("5 A=1000 B=1000", "the wall after point 2 crosses the wall after point 4.\n"),
  )
  with_tool(() => {
    write_file("in", small_survey + extra_lines)
    run = run_command("in")
    expect run.exit_code == 1 and run.stdout.contains(advice)
  })
}

test "points that are out of order give no counter if their walls cross" with scenarios {
  survey = """
    mark B A=1800
    1 A=600 B=1897.4
    3 A=2163.3 B=1200
    2 A=1200 B=2163.3
    4 A=1897.4 B=600
    """
  with_tool(() => expect_conclusion(survey, 1, """
    No counter: the wall after point 1 crosses the wall after point 2.
    List the points in their order along the walls.
    """))
}

test "points that run from right to left give no counter" with scenarios {
  survey = """
    mark B A=1800
    1 A=1897.4 B=600
    2 A=2163.3 B=1200
    3 A=1200 B=2163.3
    4 A=600 B=1897.4
    """
  with_tool(() => expect_conclusion(survey, 1, """
    No counter: the walls run from right to left.
    List the points from the left, with mark A on the left, and check mark C's near or far.
    """))
}

test "a setback that reaches the clearance leaves no room" with scenarios {
  with_tool(() => expect_conclusion(plain_survey + "setback 597", 1, """
    No counter: the clearance and the setback leave no room for one.
    """))
}

test "a slab that's large enough changes nothing, and a smaller one leaves nothing to cut from"
    with scenarios {
  with_tool(() => {
    write_file("in", long_survey)
    unlimited = run_command("in --out whole --paper a1")
    write_file("in", long_survey + "slab 3594 597")
    expect run_command("in --out o --paper a1") == unlimited and outputs("o") == outputs("whole")

    write_file("in", long_survey + "slab 3000 650")
    run = run_command("in --out o --paper a1")
    expect run.exit_code == 1 and read_file("o/plan.svg") is none and template_count("o") == 0
    expect run.stdout.ends_with(
      "reading\n\nNo counter: piece 1 is 3594.0 by 597.0, and the slab is 3000.0 by 650.0.\n"
    )
  })
}
