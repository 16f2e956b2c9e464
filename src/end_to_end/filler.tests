// The gaps that the report lists.
import server/scenarios { run_command, write_file }
import ../surveys { small_survey }
import ./tool { expect_conclusion, with_tool }

test "the report lists the gaps that need filler" with scenarios {
  with_tool(() => {
    write_file("in", small_survey + "filler 2")
    expect run_command("in").stdout.ends_with("""
      Gaps over 2.0, which need filler:
        F1, between points 1 and 4: up to 4.2 wide, along 2000.0 of wall

      """)
  })
}

test "the gap beside a thin panel is measured across the gap" with scenarios {
  survey = """
    mark B A=1800
    1 A=600 B=1897.4
    2 A=1206 B=2064.6
    3 A=1500 B=1500
    4 A=1140.2 B=1140.2
    5 A=1154.4 B=1126
    6 A=1510.9 B=1489.3
    7 A=2264.2 B=1206
    8 A=1897.4 B=600
    """
  with_tool(() => expect_conclusion(survey, 0, """
    Counter: 1912.8 wide and 596.8 deep overall.
    It keeps 3.1 clear of the walls, in place and on the way in.
    Slide it in 11.3° to the right of square, which is 200 sideways in each 1000.
    Its front left corner ends up 3.3 to the right of point 1, and 0.0 behind it.
    Cut it only if every tape was level, with the marks at the counter's height.
    No tie checks the depth, so check that point 1 to point 2 is 611.9 before cutting.
    No tie checks the width, so check that point 1 to point 8 is 1800.0 before cutting.
    The clearance is over 3.0, as the tapes that fix point 7 cross at a narrow angle.
    Gaps over 6.0, which need filler:
      F1, between points 5 and 7: up to 101.2 wide, along 581.9 of wall
    """))
}

test "the counter behind a thin panel doesn't hide the gap in front of it" with scenarios {
  survey = """
    mark B A=1800
    1 A=600 B=1897.4
    2 A=1200.4 B=2138.4
    3 A=1500 B=1500
    4 A=1140.2 B=1140.2
    5 A=1144.9 B=1135.4
    6 A=1503.6 B=1496.4
    7 A=2188.4 B=1200.4
    8 A=1897.4 B=600
    filler 20
    """
  with_tool(() => expect_conclusion(survey, 0, """
    Counter: 1822.4 wide and 596.9 deep overall.
    It keeps 3.0 clear of the walls, in place and on the way in.
    Slide it in 2.7° to the right of square, which is 48 sideways in each 1000.
    Its front left corner ends up 3.1 to the right of point 1, and 0.0 behind it.
    Cut it only if every tape was level, with the marks at the counter's height.
    No tie checks the depth, so check that point 1 to point 2 is 600.8 before cutting.
    No tie checks the width, so check that point 1 to point 8 is 1800.0 before cutting.
    Gaps over 20.0, which need filler:
      F1, between points 5 and 7: up to 27.2 wide, along 153.7 of wall
    """))
}

test "behind a hooked wall, a gap is as wide as its longest sight line, unless it's hidden"
    with scenarios {
  survey = """
    mark B A=2000
    1 A=611.9 B=1973.4
    2 A=908 B=2084.3
    3 A=905.5 B=2102.4
    4 A=707.1 B=2024.8
    5 A=700 B=2119
    6 A=1200 B=2332.4
    7 A=2264.2 B=1202.7
    8 A=2011.6 B=605.3
    slide square
    """
  (setting, filler, gap) = each(
    ("", "6.0", "2 and 7: up to 491.9 wide, along 933.1"),
    ("\nfiller 500", "500.0", "3 and 5: up to 500.1 wide, along 214.9"),
  )
  with_tool(() => expect_conclusion(survey + setting, 0, """
    Counter: 1794.0 wide and 597.0 deep overall.
    It keeps 3.0 clear of the walls, in place and on the way in.
    Slide it in square to the front edge.
    Its front left corner ends up 3.0 to the right of point 1, and 0.0 behind it.
    Cut it only if every tape was level, with the marks at the counter's height.
    No tie checks the depth, so check that point 1 to point 6 is 611.9 before cutting.
    No tie checks the width, so check that point 1 to point 8 is 1800.0 before cutting.
    Gaps over {filler}, which need filler:
      F1, between points {gap} of wall
    """))
}

test "an overhang doesn't lengthen a gap" with scenarios {
  survey = """
    mark B A=2000
    1 A=608.3 B=1992.5
    2 A=1214.9 B=2171.7
    3 A=2298.2 B=1200.7
    4 A=1992.5 B=608.3
    slide square
    overhang 100
    """
  with_tool(() => expect_conclusion(survey, 0, """
    Counter: 1793.6 wide and 697.0 deep overall.
    It keeps 3.0 clear of the walls, in place and on the way in.
    Slide it in square to the front edge.
    Its front left corner ends up 3.4 to the right of point 1, and 100.0 in front of it.
    Cut it only if every tape was level, with the marks at the counter's height.
    No tie checks the depth, so check that point 1 to point 2 is 606.7 before cutting.
    No tie checks the width, so check that point 1 to point 4 is 1800.0 before cutting.
    Gaps over 6.0, which need filler:
      F1, between points 2 and 4: up to 63.1 wide, along 629.0 of wall
    """))
}

test "a wall beside the overhang has a gap, unless it faces the room" with scenarios {
  survey = """
    mark B A=1800
    1 A=569.9 B=1907
    2 A=600.3 B=1916.4
    3 A=600 B=1897.4
    4 A=1200 B=2163.3
    5 A=2163.3 B=1200
    6 A=1897.4 B=600
    7 A=2184 B=670.8
    front 3 6
    overhang 40
    """
  with_tool(() => expect_conclusion(survey, 0, """
    Counter: 1793.4 wide and 636.7 deep overall.
    It keeps 3.3 clear of the walls, in place and on the way in.
    Slide it in square to the front edge.
    Its front left corner ends up 3.3 to the right of point 3, and 40.0 in front of it.
    Cut it only if every tape was level, with the marks at the counter's height.
    No tie checks the depth, so check that point 3 to point 4 is 600.0 before cutting.
    No tie checks the width, so check that point 3 to point 6 is 1800.0 before cutting.
    The clearance is over 3.0, as the tapes that fix point 7 cross at a narrow angle.
    Gaps over 6.0, which need filler:
      F1, between points 1 and 2: up to 23.4 wide, along 30.4 of wall
    """))
}

test "a gap runs past a front point, as far as the front edge" with scenarios {
  survey = """
    mark B A=1800
    1 A=404.5 B=1785.4
    2 A=400.1 B=1843.9
    3 A=600 B=1897.4
    4 A=1200 B=2163.3
    5 A=2163.3 B=1200
    6 A=1897.4 B=600
    front 3 6
    overhang 30
    slide square
    """
  with_tool(() => expect_conclusion(survey, 0, """
    Counter: 1734.0 wide and 627.0 deep overall.
    It keeps 3.0 clear of the walls, in place and on the way in.
    Slide it in square to the front edge.
    Its front left corner ends up 63.0 to the right of point 3, and 30.0 in front of it.
    Cut it only if every tape was level, with the marks at the counter's height.
    No tie checks the depth, so check that point 3 to point 4 is 600.0 before cutting.
    No tie checks the width, so check that point 3 to point 6 is 1800.0 before cutting.
    Gaps over 6.0, which need filler:
      F1, between points 2 and 5: up to 63.1 wide, along 687.0 of wall
    """))
}
