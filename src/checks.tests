import ./geometry { distance }
import ./parse { read_survey }
import ./survey { Mark, Reading }

const header = "mark B A=1600\nmark C A=1000 B=1000 near\n"
const good_points = "1 A=0 B=1600\n2 A=1000 B=1000 C=1200\n"

fn rows_of(text: Str) -> List<Row> {
  survey = read_survey(text)
  check_points(survey, locate.place_marks(survey))
}

fn flags(text: Str, tolerance: Length = 30) -> List<Bool> {
  rows_of(text).map(row => row.is_flagged(tolerance))
}

test "a disagreement of just the tolerance passes, and a tenth more is flagged" {
  (reading, is_flagged) = each(("1603", false), ("1603.1", true), ("1597", false), ("1596.9", true))
  expect flags(header + good_points + "3 A={reading} B=0") == [false, false, is_flagged]
}

test "a point that can't be located keeps its row, and is flagged" {
  readings = each("", "A=700", "A=700 B=700", "A=801 B=801")
  expect flags(header + "9 {readings}\n" + good_points) == [true, false, false]
}

test "a tie that disagrees flags both of its ends, and no other point" {
  (length, is_flagged) = each(("1003", false), ("1003.1", true), ("996.9", true), ("0", true))
  text = header + good_points + "3 A=1600 B=0\ntie 1 3 1600\ntie 3 2 {length}"
  expect flags(text) == [false, is_flagged, is_flagged]
}

test "a tie to a point that can't be located checks nothing" {
  expect rows_of(header + good_points + "3 A=5\ntie 1 3 70").all(row => row.ties.is_empty())
}

type Across = Int where 0 <= it <= 16_000
type Depth = Int where 500 <= it <= 9000
type Slip = Int where 36 <= it <= 100_000

fn expect_slip_is_caught(point: Point, wrong: Mark, slip: Int) {
  marks = locate.place_marks(read_survey(header + good_points + "3"))
  var readings = Mark.all.map(mark => {
    from = marks.place(mark) else panic("there are three marks")
    Reading { mark, length: distance(from, point) }
  })

  expect not check_point(WallPoint { number: 1, readings }, marks, 30).is_flagged(30)

  edit length = readings[Int(wrong)].length
  length += if length + slip >= 0 { slip } else { -slip }
  row = check_point(WallPoint { number: 1, readings }, marks, 30)
  if row.is_flagged(30) or row.fix.unchecked.has(wrong) { return }

  // No check can catch a wrong reading that's the right one for the point's mirror image.
  others = row.tapes.filter(tape => tape.mark != wrong)
  (start, end) = (others[0].from.vector(), others[1].from.vector())
  along = (end - start).normalize_or_zero()
  offset = point.vector() - start
  mirror = geometry.nearest_point(start + along.scale(2.0 * offset.dot(along)) - offset)
  expect row.tapes[Int(wrong)].misfit(mirror) < 36
}

test "one wrong reading is flagged, unless the table says that it's weakly checked" (
  x: Across,
  y: Depth,
  wrong: Mark,
  slip: Slip,
  is_short: Bool,
) {
  expect_slip_is_caught(Point { x, y }, wrong, if is_short { -slip } else { slip })
}

test "a wrong reading can fit the mirror image" {
  expect_slip_is_caught(Point { x: 0, y: 6066 }, :c, -6507)
}

// Every length is right, but point 3's tapes are too flat to say which of two places it's in.
test "a tie to a point whose place is only a guess doesn't flag its other end" {
  expect flags("""
    mark B A=1500
    mark C A=960.5 B=960.5 far
    1 A=223.6 B=1702.9 C=1073.5
    2 A=922 B=1923.5 C=996.2
    3 A=1923.5 C=996.2
    tie 1 3 2061.6
    """)
    == [false, false, true]
}
