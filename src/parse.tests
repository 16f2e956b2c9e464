const two_marks = "mark B A=1000\n1 A=0 B=1000\n2 A=600 B=1166\n3 A=1000 B=0\n"

fn refusal(text: Str) -> Text {
  _ = read_survey(text) catch e { return e.message }
  "accepted"
}

test "reads marks and points, and keeps the points in the order that they're listed" {
  survey = read_survey(
    "\u{feff}job Till  counter\r\nmark B A=1500.5 # on the floor\nmark C B=950 A=900 near\n\n"
      + "9 C=30 A=10 B=20.5\n2 A=1 B=2 far\n  4\n"
  )
  expect survey.settings.job == "Till counter" and survey.baseline == 15_005
  expect survey.mark_c == MarkC { from_a: 9000, from_b: 9500, side: :near }
  expect survey.points.map(point => point.number) == [9, 2, 4]
  expect survey.points[0].readings.map(reading => reading.length) == [100, 205, 300]
  expect survey.points[1].side == :far and survey.points[2].readings.is_empty()
}

test "a mistake is refused, with its line" {
  for (line, message) in [
    ("02 A=5 B=5", "point 2 is listed twice"),
    ("4a A=5", "`4a` isn't a point's number"),
    ("4 A=5 A=6", "there are two readings from A"),
    ("4 D=5", "the marks are A, B and C, and not `D`"),
    ("4 A 5", "expected a reading such as A=812, but found `A`"),
    ("4 A=5 near far", "near or far is given twice"),
    ("mark B A=900", "`mark B` is given twice"),
    ("mark B A=0", "marks A and B can't be in the same place"),
    ("mark B C=5", "mark B needs just its distance from A, as in `mark B A=1500`"),
    (
      "mark C A=5 B=5",
      "mark C needs two distances and near or far, as in `mark C A=900 B=950 near`",
    ),
    ("tie 1 4 500", "point 4 isn't listed above this line"),
    ("tie 2 2 0", "a tie needs two different points"),
    ("front 3 1", "the front needs its left point and then its right one"),
    ("clearance 0", "a counter needs some clearance to slide"),
    ("colour red", "expected a point, a mark or a setting, but found `colour red`"),
  ] {
    expect refusal(two_marks + line) == "line 5: {message}"
  }
}

test "a length is never rounded or cut short" {
  length = each("", "-1", "1.25", "100000.1", "1,500", "12mm", "1e3", "99999999999999999999")
  expect refusal("mark B A={length}")
    == "line 1: `{length}` isn't a length from 0 to 100000 mm, with at most one decimal"
}

test "the front is from the first point to the last, unless the survey names others" {
  expect read_survey(two_marks).front() == Front { left: 0, right: 2 }
  survey = read_survey(two_marks + "4\nfront 2 4\nsetback 20")
  expect survey.front() == Front { left: 1, right: 3 } and survey.settings.setback == 200
}

test "an incomplete survey is refused" {
  expect refusal("") == "there's no distance between the marks, as in `mark B A=1500`"
  expect refusal("mark B A=1000\n1\n2") == "an alcove needs at least three points"
  expect refusal(two_marks + "7 C=5") == "point 7 is measured from C, but there's no `mark C` line"
}

test "a length in metres isn't taken for millimetres" {
  expect refusal(two_marks + "setback 0.100").starts_with("line 5: `0.100` isn't a length")
}

type Digit = Int where 0 <= it <= 9

test "a length is read exactly if it has one decimal, and refused if it has more" (
  whole: u16,
  tenths: Digit,
  more: List<Digit>,
) {
  word = "{whole}.{tenths}" + more.map(digit => "{digit}").join("")
  if more.is_empty() {
    expect read_length(word) == 10 * Int(whole) + tenths
  } else {
    expect read_length(word) fails InvalidSurvey { .. }
  }
}

test "there's one slab, with a width and a depth" {
  expect read_survey(two_marks).settings.slab is none
  expect read_survey(two_marks + "slab 3000 650.5").settings.slab
    == Slab { width: 30_000, depth: 6505 }
  expect refusal(two_marks + "slab 3000 650\nslab 3000 650") == "line 6: `slab` is given twice"
  expect refusal(two_marks + "slab 3000").starts_with("line 5: expected a point, a mark or")
}

test "there can be nine joints, in any order, and none twice" {
  nine = two_marks + [5, 9, 1, 3, 8, 2, 7, 4, 6].map(place => "joint {place}00\n").join("")
  expect read_survey(nine).settings.joints == [1000, 2000, 3000, 4000, 5000, 6000, 7000, 8000, 9000]
  expect refusal(nine + "joint 50") == "line 14: there can be at most 9 joints"
  expect refusal(two_marks + "joint 900\njoint 900.0") == "line 6: joint 900.0 is given twice"
  expect refusal(two_marks + "joint -5").starts_with("line 5: `-5` isn't a length")
}

test "there's at most one overhang, which is a length" {
  expect read_survey(two_marks).settings.overhang == 0
  expect read_survey(two_marks + "overhang 25.5").settings.overhang == 255
  expect refusal(two_marks + "overhang 30\noverhang 30") == "line 6: `overhang` is given twice"
  expect refusal(two_marks + "overhang -5").starts_with("line 5: `-5` isn't a length")
}

test "an overhang and a setback are refused together, in either order and at any lengths" {
  (first, second) = each(("overhang", "setback"), ("setback", "overhang"))
  expect refusal(two_marks + "{first} {each(0, 30)}\n{second} {each(0, 20)}")
    == "line 6: a survey can't have both `overhang` and `setback`"
}
