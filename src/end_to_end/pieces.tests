// A counter with joints.
import server/scenarios
import ../surveys { long_survey, plain_survey, splayed_survey }
import ./tool { expect_conclusion, with_tool }

test "each end piece reaches out to its splayed wall" with scenarios {
  with_tool(() => expect_conclusion(splayed_survey + "joint 1200\njoint 600", 0, """
    Counter: 2032.6 wide and 597.0 deep overall, in 3 pieces.
    It keeps 3.0 clear of the walls, in place and on the way in.
    Fit the pieces in this order:
    Piece 1: 716.3 wide and 597.0 deep overall.
      Slide it in 11.3° to the left of square, which is 200 sideways in each 1000.
      Its front left corner ends up 3.1 to the right of point 1, and 0.0 behind it.
    Piece 3: 716.3 wide and 597.0 deep overall.
      Slide it in 11.3° to the right of square, which is 200 sideways in each 1000.
      Its front left corner ends up 1200.0 to the right of point 1, and 0.0 behind it.
    Piece 2: 600.0 wide and 597.0 deep overall.
      Slide it in square to the front edge.
      Its front left corner ends up 600.0 to the right of point 1, and 0.0 behind it.
    Cut it only if every tape was level, with the marks at the counter's height.
    No tie checks the depth, so check that point 1 to point 2 is 611.9 before cutting.
    No tie checks the width, so check that point 1 to point 4 is 1800.0 before cutting.
    No gap is over 6.0, so none needs filler.
    """))
}

test "the right end leads where that gains width" with scenarios {
  with_tool(
    () => expect_conclusion(
      """
        mark B A=2000
        1 A=608.3 B=1992.5
        2 A=1202 B=2272.6
        3 A=2349.6 B=1200.2
        4 A=1992.5 B=608.3
        tie 1 2 600.7
        joint 1000
        """,
      0,
      """
        Counter: 1913.3 wide and 597.0 deep overall, in 2 pieces.
        It keeps 3.0 clear of the walls, in place and on the way in.
        Fit the pieces in this order:
        Piece 2: 916.3 wide and 597.0 deep overall.
          Slide it in 11.3° to the right of square, which is 200 sideways in each 1000.
          Its front left corner ends up 1000.0 to the right of point 1, and 0.0 behind it.
        Piece 1: 997.0 wide and 597.0 deep overall.
          Slide it in square to the front edge.
          Its front left corner ends up 3.0 to the right of point 1, and 0.0 behind it.
        Cut it only if every tape was level, with the marks at the counter's height.
        No tie checks the width, so check that point 1 to point 4 is 1800.0 before cutting.
        Gaps over 6.0, which need filler:
          F1, between points 1 and 3: up to 33.1 wide, along 565.8 of wall
        """,
    )
  )
}

test "the second end just gets past the first" with scenarios {
  with_tool(
    () => expect_conclusion(
      """
        mark B A=2400
        1 A=670.8 B=2184
        2 A=1200 B=2683.3
        3 A=2576.5 B=1206
        4 A=2184 B=670.8
        joint 840
        joint 959.5
        """,
      0,
      """
        Counter: 2211.4 wide and 597.0 deep overall, in 3 pieces.
        It keeps 3.0 clear of the walls, in place and on the way in.
        Fit the pieces in this order:
        Piece 1: 1135.1 wide and 597.0 deep overall.
          Slide it in 26.6° to the left of square, which is 500 sideways in each 1000.
          Its front left corner ends up 3.4 to the right of point 1, and 0.0 behind it.
        Piece 3: 956.8 wide and 597.0 deep overall.
          Slide it in 11.3° to the right of square, which is 200 sideways in each 1000.
          Its front left corner ends up 959.5 to the right of point 1, and 0.0 behind it.
        Piece 2: 119.5 wide and 597.0 deep overall.
          Slide it in square to the front edge.
          Its front left corner ends up 840.0 to the right of point 1, and 0.0 behind it.
        Cut it only if every tape was level, with the marks at the counter's height.
        No tie checks the depth, so check that point 1 to point 2 is 670.8 before cutting.
        No tie checks the width, so check that point 1 to point 4 is 1800.0 before cutting.
        Gaps over 6.0, which need filler:
          F1, between points 2 and 4: up to 63.8 wide, along 651.4 of wall
        """,
    )
  )
}

test "a deep recess at one end doesn't stop the other end from slanting" with scenarios {
  survey = """
    mark B A=3300
    1 A=1523.2 B=3041.4
    2 A=2056.8 B=3457.2
    3 A=2900 B=2332.4
    4 A=3996.2 B=3605.6
    5 A=4161.7 B=3517.1
    6 A=2778.5 B=1664.3
    joint 700
    """
  with_tool(() => expect_conclusion(survey, 0, """
    Counter: 1912.8 wide and 1996.8 deep overall, in 2 pieces.
    It keeps 3.2 clear of the walls, in place and on the way in.
    Fit the pieces in this order:
    Piece 1: 816.0 wide and 596.7 deep overall.
      Slide it in 11.3° to the left of square, which is 200 sideways in each 1000.
      Its front left corner ends up 3.4 to the right of point 1, and 0.0 behind it.
    Piece 2: 1096.8 wide and 1996.8 deep overall.
      Slide it in square to the front edge.
      Its front left corner ends up 700.0 to the right of point 1, and 0.0 behind it.
    Cut it only if every tape was level, with the marks at the counter's height.
    No tie checks the depth, so check that point 6 to point 4 is 2022.4 before cutting.
    No tie checks the width, so check that point 1 to point 6 is 1800.0 before cutting.
    The clearance is over 3.0, as the tapes that fix point 5 cross at a narrow angle.
    No gap is over 6.0, so none needs filler.
    """))
}

test "the slide, the clearance and the setback apply to every piece" with scenarios {
  with_tool(
    () => expect_conclusion(
      splayed_survey + "slide square\nclearance 8\nsetback 20\njoint 450\njoint 900\njoint 1350",
      0,
      """
        Counter: 1784.0 wide and 572.0 deep overall, in 4 pieces.
        It keeps 8.0 clear of the walls, in place and on the way in.
        Fit the pieces in this order:
        Piece 1: 442.0 wide and 572.0 deep overall.
          Slide it in square to the front edge.
          Its front left corner ends up 8.0 to the right of point 1, and 20.0 behind it.
        Piece 4: 442.0 wide and 572.0 deep overall.
          Slide it in square to the front edge.
          Its front left corner ends up 1350.0 to the right of point 1, and 20.0 behind it.
        Piece 2: 450.0 wide and 572.0 deep overall.
          Slide it in square to the front edge.
          Its front left corner ends up 450.0 to the right of point 1, and 20.0 behind it.
        Piece 3: 450.0 wide and 572.0 deep overall.
          Slide it in square to the front edge.
          Its front left corner ends up 900.0 to the right of point 1, and 20.0 behind it.
        Cut it only if every tape was level, with the marks at the counter's height.
        No tie checks the depth, so check that point 1 to point 2 is 611.9 before cutting.
        No tie checks the width, so check that point 1 to point 4 is 1800.0 before cutting.
        Gaps over 6.0, which need filler:
          F1, between points 1 and 4: up to 128.2 wide, along 3221.8 of wall
        """,
    )
  )
}

test "a joint brings a long counter down to exactly the slab's size" with scenarios {
  with_tool(() => expect_conclusion(long_survey + "slab 2097 597\njoint 1500", 0, """
    Counter: 3594.0 wide and 597.0 deep overall, in 2 pieces.
    It keeps 3.0 clear of the walls, in place and on the way in.
    Fit the pieces in this order:
    Piece 1: 1497.0 wide and 597.0 deep overall.
      Slide it in square to the front edge.
      Its front left corner ends up 3.0 to the right of point 1, and 0.0 behind it.
    Piece 2: 2097.0 wide and 597.0 deep overall.
      Slide it in square to the front edge.
      Its front left corner ends up 1500.0 to the right of point 1, and 0.0 behind it.
    Cut it only if every tape was level, with the marks at the counter's height.
    No tie checks the depth, so check that point 1 to point 2 is 600.0 before cutting.
    No tie checks the width, so check that point 1 to point 4 is 3600.0 before cutting.
    No gap is over 6.0, so none needs filler.
    """))
}

test "a joint that the pieces can't reach is the only reason given" with scenarios {
  with_tool(() => expect_conclusion(plain_survey + "joint 900\njoint 1799\nslab 800 650", 1, """
    No counter: the pieces can't meet at joint 1799.0.
    """))
}
