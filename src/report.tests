import random
import vectors { vec2 }
import ./geometry { Point, millimetres }
import ./helpers { counter_of, rough_walls }
import ./job { work_out }
import ./locate { Fix, Tape }
import ./parse { read_survey }
import ./surveys { deep_survey, small_survey, tape }

type Tenths = Int where 1 <= it <= 99

test "the report explains the clearance just if it's widened, and by what widened it most" (
  asked: Tenths,
  slip: Tenths,
  is_deep: Bool,
) {
  sound = (if is_deep { deep_survey } else { small_survey }) + "clearance {millimetres(asked)}\n"
  tied = work_out(read_survey(sound + "tolerance 10\ntie 1 4 {millimetres(8000 + slip)}"))
  without_tie = counter_of(work_out(read_survey(sound)))?.clearance else panic("it fits")
  with_tie = counter_of(tied)?.clearance else panic("it fits")

  report = full_report(tied)
  expect report.contains("point 1 disagree") == (with_tie > without_tie)
  expect report.contains("narrow angle") == (with_tie == without_tie and with_tie > asked)
}

// Rough walls with a door jamb on each side, and any front, setback and ties. The marks are askew,
// and the points are numbered backward.
fn any_survey(edit rng: random.Rng) -> Text {
  jambs = helpers.points([(0, -90), (1600, -90)])
  inner = rough_walls(rng.below(1 << 30), rng.below(2) * rng.below(300))
  walls = (jambs[..1] + inner + jambs[1..]).map(corner => corner.vector())
  a = vec2(1000.0, -5000.0)
  b = vec2(15_000.0, F64(-5000 + rng.below(2) * (rng.below(4000) - 2000)))
  var text = "mark B A={tape(a, b, 1)}\nsetback {rng.below(100)}\n"
  for i, spot in walls {
    text.add("{walls.size - i} A={tape(a, spot, 1)} B={tape(b, spot, 1)}\n")
  }

  text.add("front {walls.size - rng.below(3)} {1 + rng.below(3)}\n")
  for _ in 0..rng.below(3) {
    (i, j) = (rng.below(walls.size), rng.below(walls.size))
    if i != j {
      text.add("tie {walls.size - i} {walls.size - j} {tape(walls[i], walls[j], 1)}\n")
    }
  }

  text
}

// The measurement to ask for, worked out from the check table alone.
fn expected_measurement(job: Job) -> (Int, Int, Text)? {
  places = job.rows.filter_map(row => row.place())
  front = job.survey.front()
  start = places[front.left].vector()
  along = (places[front.right].vector() - start).normalize_or_zero()
  depths = places.map(place => along.cross(place.vector() - start).round())
  var deepest = front.left
  for i in front.left..=front.right {
    if depths[i] > depths[deepest] { deepest = i }
  }

  for tie in job.survey.ties {
    if (depths[tie.from] - depths[tie.to]).abs() >= depths[deepest] / 2.0 { return none }
  }

  lengths = places.map(place => (place.vector() - places[deepest].vector()).length().round())
  nearer = if lengths[front.right] < lengths[front.left] { front.right } else { front.left }
  (job.rows[nearer].number, job.rows[deepest].number, (lengths[nearer] / 10.0).to_fixed(1))
}

test "every counter's depth is checked by a tie, or the report asks for one that will do" (
  seed: u32,
) {
  var rng = random.new(seed)
  text = any_survey(edit rng)
  job = work_out(read_survey(text))
  expect counter_of(job) is not none
  report = full_report(job)
  (from, to, length) = expected_measurement(job) else {
    expect not report.contains("No tie checks the depth")
    return
  }

  advice = "so check that point {from} to point {to} is {length} before cutting."
  expect report.contains("the counter's height.\nNo tie checks the depth, {advice}\n")

  // The crew's tape may be out by up to the tolerance, and they may write either end first.
  taken = (length.to_float() else panic("it's a length")) + F64(rng.below(61) - 30) / 10.0
  ends = if rng.below(2) == 0 { "{from} {to}" } else { "{to} {from}" }
  tied = work_out(read_survey(text + "tie {ends} {taken.to_fixed(1)}"))
  expect counter_of(tied) is not none and not full_report(tied).contains("No tie checks the depth")
}

test "every counter's width is checked by a tie, or the report asks for one that will do" (
  seed: u32,
) {
  var rng = random.new(seed)
  text = any_survey(edit rng)
  job = work_out(read_survey(text))
  (front, lines) = (job.survey.front(), conclusion(job))
  places = job.rows.filter_map(row => row.place()).map(place => place.vector())
  opening = places[front.right] - places[front.left]
  along = places.map(place => opening.normalize_or_zero().dot(place - places[front.left]).round())
  if job.survey.ties.any(
    tie => (along[tie.from] - along[tie.to]).abs() >= along[front.right] / 2.0
  ) {
    expect not full_report(job).contains("No tie checks the width")
    return
  }

  (left, right) = (job.rows[front.left].number, job.rows[front.right].number)
  length = (opening.length().round() / 10.0).to_fixed(1)
  warning = lines.find_where(line => line.starts_with("Cut it")) else panic("there's a counter")
  expect lines[warning + if expected_measurement(job) is none { 1 } else { 2 }]
    == "No tie checks the width, so check that point {left} to point {right} is {length} before cutting."

  ends = if rng.below(2) == 0 { "{left} {right}" } else { "{right} {left}" }
  tied = work_out(read_survey(text + "tie {ends} {length}"))
  expect counter_of(tied) is not none and not full_report(tied).contains("No tie checks the width")
}

fn depth_line(text: Str) -> Text? {
  lines = conclusion(work_out(read_survey(text)))
  lines.first_where(line => line.starts_with("No tie checks the depth"))
}

test "a tie along the front doesn't check the depth" {
  expect depth_line("""
    job Till counter, Mill Street
    mark B A=1510
    mark C A=954 B=978 near
    1  A=457   B=1736  C=1373
    2  A=652   B=1782  C=1526
    3  A=858   B=1873  C=1704
    4  A=1087  B=1973  C=1897
    5  A=1129  B=1611  C=1737
    6  A=1292  B=1306  C=1659
    7  A=1565  B=1097  C=1699
    8  A=1871  B=1043  C=1835
    9  A=1800  B=901   C=1710
    10 A=1945  B=920   C=1793
    11 A=1851  B=756   C=1644
    12 A=1767  B=586   C=1494
    13 A=1714  B=423   C=1361
    tie 1 13 1842
    """)
    == "No tie checks the depth, so check that point 1 to point 5 is 823.5 before cutting."
}

test "the depth is from the front points, and not from the jambs or the setback" {
  expect depth_line("""
    mark B A=1400
    mark C A=1063 B=1063 near
    1 A=358 B=1610 C=1417
    2 A=369 B=1630 C=1429
    3 A=447 B=1649 C=1500
    4 A=679 B=1725 C=1706
    5 A=1029 B=1889 C=2020
    6 A=1224 B=1224 C=1804
    7 A=1877 B=1009 C=2001
    8 A=1649 B=447 C=1500
    front 3 8
    setback 100
    tie 3 4 250
    """)
    == "No tie checks the depth, so check that point 3 to point 5 is 610.2 before cutting."
}

test "a diagonal tie checks the depth" {
  text = """
    mark B A=1400
    mark C A=1063 B=1063 near
    1 A=447 B=1649 C=1500
    2 A=1009 B=1878 C=2002
    3 A=1888 B=1029 C=2019
    4 A=1649 B=447 C=1500
    tie 2 4 1890
    """
  expect counter_of(work_out(read_survey(text))) is not none and depth_line(text) is none
}

test "two weakly checked readings are plural" {
  job = work_out(read_survey("""
    mark B A=800
    mark C A=640.3 B=500 near
    1 A=2039.6 B=2039.6 C=2402.1
    2 A=600 B=1000
    3 A=800 B=0
    """))
  expect verdict(job.rows[0], 30) == "ok, but A and B are weakly checked"
}

test "the verb agrees with any one or two weakly checked marks" {
  (first, second) = (each(Mark.all), each(Mark.all))
  tapes = Mark.all.map(mark => Tape { mark, from: Point { x: 0, y: 0 }, length: 1 })
  fix = Fix { unchecked: if first == second { [first] } else { [first, second] } }
  subject = if first == second {
    "{first.letter} is"
  } else {
    "{first.letter} and {second.letter} are"
  }

  expect verdict(Row { number: 1, readings: [], tapes, fix, misfit: 0 }, 30)
    == "ok, but {subject} weakly checked"
}
