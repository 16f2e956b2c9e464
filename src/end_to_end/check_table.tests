// The check table, and the points that it flags.
import server/scenarios { read_file, run_command, write_file }
import ../surveys { plain_survey, small_survey }
import ./tool { expect_conclusion, template_count, with_tool }

test "the check table has a line for every point, whatever is wrong with it" with scenarios {
  with_tool(() => {
    write_file(
      "in",
      """
        mark B A=1600
        mark C A=1000 B=1000 near
        10 A=0 B=1600
        3 A=600 B=1709
        7 A=1000 B=1000 C=1200
        8 A=1000 B=1000 C=1210
        40 A=700 B=700
        2 C=900
        5 A=2022.4 B=500 C=1500
        """,
    )
    run = run_command("in")
    expect run.exit_code == 1
    expect run.stdout.contains("""
      Point       A       B       C       x      y  Off by  Verdict
         10     0.0  1600.0       -     0.0    0.0     0.0  ok
          3   600.0  1709.0       -    -0.2  600.0       -  unchecked: no spare reading
          7  1000.0  1000.0  1200.0   800.0  600.0     0.0  ok
          8  1000.0  1000.0  1210.0   800.0  600.0    12.1  REMEASURE: the readings disagree
         40   700.0   700.0       -       -      -       -  REMEASURE: the tapes don't meet
          2       -       -   900.0       -      -       -  REMEASURE: it needs readings from two marks
          5  2022.4   500.0  1500.0  2000.0  300.0     0.0  ok, but A is weakly checked
      """)
  })
}

test "with two marks, ties are the spare measurements" with scenarios {
  with_tool(() => {
    write_file(
      "in",
      """
        mark B A=800
        1 A=600 B=1000
        2 A=1000 B=600
        3 A=800 B=0
        4 A=500 B=500
        tie 1 2 809
        tie 4 3 501
        """,
    )
    expect run_command("in").stdout.contains("""
      Point       A       B  C      x      y  Off by  Verdict
          1   600.0  1000.0  -    0.0  600.0     9.0  REMEASURE: its tie to 2 disagrees
          2  1000.0   600.0  -  800.0  600.0     9.0  REMEASURE: its tie to 1 disagrees
          3   800.0     0.0  -  800.0    0.0     1.0  ok
          4   500.0   500.0  -  400.0  300.0     1.0  ok, but checked only along its tie
      """)
  })
}

test "points to remeasure are named in the survey's order, each with its own reason"
    with scenarios {
  survey = plain_survey.replace("3 A=", "9 A=700 B=700\n7 A=1500\n3 A=") + "tie 1 4 1803.1"
  with_tool(() => expect_conclusion(survey, 1, """
    Point       A       B  C       x       y  Off by  Verdict
        1   600.0  1897.4  -     0.0   600.0     3.1  REMEASURE: its tie to 4 disagrees
        2  1200.0  2163.3  -     0.0  1200.0       -  unchecked: no spare reading
        9   700.0   700.0  -       -       -       -  REMEASURE: the tapes don't meet
        7  1500.0       -  -       -       -       -  REMEASURE: it needs readings from two marks
        3  2163.3  1200.0  -  1800.0  1200.0       -  unchecked: no spare reading
        4  1897.4   600.0  -  1800.0   600.0     3.1  REMEASURE: its tie to 1 disagrees

    No counter: remeasure points 1, 9, 7, 4.
    Most points are flagged, so check the distances between the marks first.
    Then check that the marks are at the counter's height, so that every tape is level.
    """))
}

// Mark C is really near.
test "a wrong word on mark C flags the points that it puts in front of A and B" with scenarios {
  with_tool(() => {
    write_file(
      "in",
      """
        mark B A=1400
        mark C A=1063 B=1063 far
        1 A=447 B=1649 C=1500
        2 A=1020 B=1887
        3 A=1887 B=1020
        4 A=1649 B=447 C=1500
        """,
    )
    run = run_command("in")
    expect run.exit_code == 1
    expect run.stdout.ends_with("""
      Point       A       B       C       x       y  Off by  Verdict
          1   447.0  1649.0  1500.0  -199.8  -399.9       -  REMEASURE: its readings put it in front of A and B, so check them and mark C's near or far, or say near
          2  1020.0  1887.0       -  -200.1  1000.2       -  unchecked: no spare reading
          3  1887.0  1020.0       -  1600.1  1000.2       -  unchecked: no spare reading
          4  1649.0   447.0  1500.0  1599.8  -399.9       -  REMEASURE: its readings put it in front of A and B, so check them and mark C's near or far, or say near

      No counter: remeasure points 1, 4.

      """)
  })
}

// Point 1's reading from C should be 1500.
test "a wrong reading that fits a point's mirror image flags it, with no near or far"
    with scenarios {
  with_tool(() => {
    write_file(
      "in",
      """
        mark B A=1400
        mark C A=1063 B=1063 near
        1 A=447 B=1649 C=985
        2 A=1009 B=1878 C=2002
        3 A=1888 B=1029 C=2019
        4 A=1649 B=447 C=1500
        """,
    )
    run = run_command("in")
    expect run.exit_code == 1
    expect run.stdout.ends_with("""
      Point       A       B       C       x       y  Off by  Verdict
          1   447.0  1649.0   985.0  -200.0  -399.8       -  REMEASURE: its readings put it in front of A and B, so check them and mark C's near or far, or say near
          2  1009.0  1878.0  2002.0  -196.0   989.8     0.6  ok, but B is weakly checked
          3  1888.0  1029.0  2019.0  1594.9  1010.4     0.7  ok, but A is weakly checked
          4  1649.0   447.0  1500.0  1599.8   399.9     0.3  ok, but A is weakly checked

      No counter: remeasure point 1.

      """)
  })
}

test "marks that disagree flag every point, and take away an earlier run's plan" with scenarios {
  mark = each("mark C A=300 B=400 near\n", "mark C A=400 B=401 near\n")
  with_tool(() => {
    write_file("in", small_survey)
    expect run_command("in --out o --paper a1").exit_code == 0
    write_file("in", mark + small_survey.replace("B=600", "B=600 C=900"))
    run = run_command("in --out o")
    expect read_file("o/plan.svg") is none and template_count("o") == 0
    expect run.exit_code == 1 and run.stdout.count("REMEASURE: mark C") == 4
    expect run.stdout.contains("3  1000.0   600.0  900.0  -  -")
  })
}
