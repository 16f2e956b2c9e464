// A counter that stands out in front of the front points.
import server/scenarios { run_command, write_file }
import ../surveys { plain_survey, splayed_survey }
import ./tool { expect_conclusion, outputs, with_tool }

test "an overhang makes the counter deeper, and no wider" with scenarios {
  with_tool(() => expect_conclusion(plain_survey + "overhang 30", 0, """
    Counter: 1794.0 wide and 627.0 deep overall.
    It keeps 3.0 clear of the walls, in place and on the way in.
    Slide it in square to the front edge.
    Its front left corner ends up 3.0 to the right of point 1, and 30.0 in front of it.
    Cut it only if every tape was level, with the marks at the counter's height.
    No tie checks the depth, so check that point 1 to point 2 is 600.0 before cutting.
    No tie checks the width, so check that point 1 to point 4 is 1800.0 before cutting.
    No gap is over 6.0, so none needs filler.
    """))
}

test "an overhang of 0 changes neither the report nor the drawings" with scenarios {
  survey = each(plain_survey, splayed_survey + "joint 600\njoint 1200\n")
  with_tool(() => {
    write_file("in", survey)
    without_overhang = run_command("in --out without_overhang --paper a1")
    write_file("in", survey + "overhang 0")
    expect run_command("in --out o --paper a1") == without_overhang
      and outputs("o") == outputs("without_overhang")
    expect without_overhang.stdout.contains("to the right of point 1, and 0.0 behind it.\n")
  })
}

test "a counter with an overhang slides in on the same slant" with scenarios {
  survey = """
    mark B A=2000
    1 A=601.3 B=2049.8
    2 A=1210.6 B=2196.7
    3 A=2298.2 B=1200.7
    4 A=1935.4 B=621
    overhang 25.5
    """
  with_tool(() => expect_conclusion(survey, 0, """
    Counter: 1913.2 wide and 622.5 deep overall.
    It keeps 3.0 clear of the walls, in place and on the way in.
    Slide it in 11.3° to the right of square, which is 200 sideways in each 1000.
    Its front left corner ends up 3.1 to the right of point 1, and 25.5 in front of it.
    Cut it only if every tape was level, with the marks at the counter's height.
    No tie checks the depth, so check that point 1 to point 2 is 611.9 before cutting.
    No tie checks the width, so check that point 1 to point 4 is 1800.0 before cutting.
    No gap is over 6.0, so none needs filler.
    """))
}

test "every piece has the overhang" with scenarios {
  with_tool(() => expect_conclusion(splayed_survey + "joint 600\njoint 1200\noverhang 40", 0, """
    Counter: 2032.6 wide and 637.0 deep overall, in 3 pieces.
    It keeps 3.0 clear of the walls, in place and on the way in.
    Fit the pieces in this order:
    Piece 1: 716.3 wide and 637.0 deep overall.
      Slide it in 11.3° to the left of square, which is 200 sideways in each 1000.
      Its front left corner ends up 3.1 to the right of point 1, and 40.0 in front of it.
    Piece 3: 716.3 wide and 637.0 deep overall.
      Slide it in 11.3° to the right of square, which is 200 sideways in each 1000.
      Its front left corner ends up 1200.0 to the right of point 1, and 40.0 in front of it.
    Piece 2: 600.0 wide and 637.0 deep overall.
      Slide it in square to the front edge.
      Its front left corner ends up 600.0 to the right of point 1, and 40.0 in front of it.
    Cut it only if every tape was level, with the marks at the counter's height.
    No tie checks the depth, so check that point 1 to point 2 is 611.9 before cutting.
    No tie checks the width, so check that point 1 to point 4 is 1800.0 before cutting.
    No gap is over 6.0, so none needs filler.
    """))
}

test "an overhang beside a jamb trims that end, and keeps the order" with scenarios {
  survey = """
    mark B A=1800
    1 A=1000 B=2059.1
    2 A=1604.9 B=2503.1
    3 A=2483.9 B=1603.1
    4 A=2059.1 B=1000
    5 A=2003.6 B=910.1
    front 1 4
    joint 900
    overhang 30
    slab 1000 650
    filler 12
    """
  with_tool(() => expect_conclusion(survey, 0, """
    Counter: 1887.7 wide and 626.6 deep overall, in 2 pieces.
    It keeps 3.4 clear of the walls, in place and on the way in.
    Fit the pieces in this order:
    Piece 2: 991.1 wide and 626.5 deep overall.
      Slide it in 9.5° to the right of square, which is 167 sideways in each 1000.
      Its front left corner ends up 900.0 to the right of point 1, and 30.0 in front of it.
    Piece 1: 896.6 wide and 626.6 deep overall.
      Slide it in square to the front edge.
      Its front left corner ends up 3.4 to the right of point 1, and 30.0 in front of it.
    Cut it only if every tape was level, with the marks at the counter's height.
    No tie checks the depth, so check that point 1 to point 2 is 612.9 before cutting.
    No tie checks the width, so check that point 1 to point 4 is 1800.0 before cutting.
    The clearance is over 3.0, as the tapes that fix point 2 cross at a narrow angle.
    Gaps over 12.0, which need filler:
      F1, between points 1 and 3: up to 128.3 wide, along 685.9 of wall
    """))
}

test "the overhang has to fit the slab" with scenarios {
  with_tool(() => expect_conclusion(plain_survey + "overhang 30\nslab 3000 626.9", 1, """
    No counter: piece 1 is 1794.0 by 627.0, and the slab is 3000.0 by 626.9.
    """))
}

test "an overhang can just fill the slab, and adds nothing to a point's depth" with scenarios {
  survey = """
    mark B A=1800
    1 A=600 B=1897.4
    2 A=910 B=2017
    3 A=1200 B=2163.3
    4 A=2163.3 B=1200
    5 A=1897.4 B=600
    tie 1 2 310
    joint 800
    overhang 53
    slab 1000 650
    """
  with_tool(() => expect_conclusion(survey, 0, """
    Counter: 1794.0 wide and 650.0 deep overall, in 2 pieces.
    It keeps 3.0 clear of the walls, in place and on the way in.
    Fit the pieces in this order:
    Piece 1: 797.0 wide and 650.0 deep overall.
      Slide it in square to the front edge.
      Its front left corner ends up 3.0 to the right of point 1, and 53.0 in front of it.
    Piece 2: 997.0 wide and 650.0 deep overall.
      Slide it in square to the front edge.
      Its front left corner ends up 800.0 to the right of point 1, and 53.0 in front of it.
    Cut it only if every tape was level, with the marks at the counter's height.
    No tie checks the width, so check that point 1 to point 5 is 1800.0 before cutting.
    No gap is over 6.0, so none needs filler.
    """))
}
