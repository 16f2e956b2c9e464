import random
import vectors { vec2 }
import ./clearance
import ./geometry { Point, Vector, nearest_point }
import ./helpers { Roughness, counter_of, rough_walls }
import ./parse { read_survey }
import ./survey { Mark }
import ./surveys { deep_survey, small_survey, tape }

fn outcome_of(text: Str) -> Outcome { work_out(read_survey(text)).outcome }

fn touches(fitted: Counter, walls: [Point]) -> Bool {
  fitted.pieces.any(piece => piece.edges().any(edge => {
    geometry.segments(walls).any(wall => not clearance.is_clear(edge, wall, piece.drift, 1))
  }))
}

// Which points are flagged.

// Point 1 is 201 to the left of A, in line with A and B. Its mirror image is 250 away from there.
test "a point in line with A and B isn't mistaken for its mirror image" {
  job = work_out(read_survey("""
    mark B A=1500
    mark C A=960 B=960 near
    1 A=201 C=1124
    2 A=633 B=1804 C=1531
    3 A=1803 B=632 C=1531
    4 A=1700 B=200 C=1124
    """))
  expect job.flagged().map(row => row.number) == [1]
}

// Point 1's reading from C should be 1421. As it is, it fits the point's mirror image.
test "a point that's said to be far is flagged if its three readings put it near" {
  job = work_out(read_survey("""
    mark B A=1500
    mark C A=960.5 B=960.5 near
    1 A=522 B=1724 C=906 far
    2 A=1110 B=1983 C=1923.5
    3 A=1983 B=1110 C=1923.5
    4 A=1724 B=522 C=1421 far
    """))
  expect job.flagged().map(row => row.number) == [1]
}

// Point 2 is in front too, but by less than the tolerance.
test "points that really are in front of A and B pass once they say near" {
  text = """
    mark B A=1000
    mark C A=1029.6 B=1029.6 near
    1 A=447.2 B=1414.2 C=1140.2 near
    2 A=400 B=1400 C=1271.4
    3 A=572.8 B=1458.8 C=1589.4
    4 A=1453.3 B=558.7 C=1572.9
    5 A=1414.2 B=447.2 C=1140.2 near
    """
  expect outcome_of(text) is :ready(_, _)
  unsaid = work_out(read_survey(text.replace("1140.2 near", "1140.2")))
  expect unsaid.flagged().map(row => row.number) == [1, 5]
}

// Why there's no counter.

test "says why there's no counter" {
  expect outcome_of(small_survey + "tie 2 3 810") is :remeasure
  expect outcome_of(small_survey + "setback 600") is :no_room
  expect outcome_of(small_survey.replace("1 A=0 B=800", "1 A=800 B=0")) is :no_alcove(:no_opening)
}

test "swapped marks are refused, and don't give a mirrored counter" {
  swapped = "mark B A=800\n1 B=0 A=800\n2 B=600 A=1000\n3 B=1000 A=600\n4 B=800 A=0\n"
  expect outcome_of(swapped) is :no_alcove(:inside_out)
}

test "a whole counter's reasons come first, then the joints, and then the slab" {
  text = small_survey + "slab 300 600\njoint 400\n"
  expect outcome_of(text + "joint 799\ntie 2 3 810") is :remeasure
  expect outcome_of(text + "joint 799\nsetback 600") is :no_room
  expect outcome_of(text + "joint 900\njoint 799") is :open_joint(7990)
  expect outcome_of(text + "joint 200") is :too_large(Oversize { piece: 2, .. })
}

// The clearance and the slide.

test "the clearance grows to the largest disagreement that was accepted" {
  (extra_lines, clearance) = each(
    ("", 30),
    ("clearance 1", 10),
    ("clearance 1\ntie 2 3 802", 20),
    ("tolerance 10\ntie 2 3 808", 80),
  )
  expect counter_of(work_out(read_survey(small_survey + extra_lines)))?.clearance == clearance
}

test "the clearance grows where the marks fix a point loosely" {
  expect counter_of(work_out(read_survey(deep_survey)))?.clearance == 51
  expect counter_of(work_out(read_survey(deep_survey + "clearance 1")))?.clearance == 17
  expect outcome_of(deep_survey + "clearance 100000") is :no_room
}

// Point 2's reading from B is 2.8 too long, and every other reading is right.
test "a wrong reading that's within the tolerance doesn't put the counter into a wall" {
  :ready(fitted, _) = outcome_of("""
    mark B A=2000
    mark C A=1562 B=1280.6 near
    1 A=761.6 B=2404.2 C=2267.2
    2 A=942.5 B=2454 C=2408.4
    3 A=1140.2 B=2549.5 C=2580.7
    4 A=2549.5 B=1140.2 C=2370.7
    5 A=2404.2 B=761.6 C=2024.8
    slide square
    """)
    else panic("every point passes")
  expect not touches(fitted, helpers.points([(0, 0), (20, 200), (0, 400), (2600, 400), (2600, 0)]))
}

test "a survey can rule out a slanted slide" {
  leaning = "mark B A=800\n1 A=0 B=800\n2 A=603 B=952.7\n3 A=1048.6 B=603\n4 A=800 B=0\n"
  expect counter_of(work_out(read_survey(leaning)))?.pieces.first()?.drift == 100
  expect counter_of(work_out(read_survey(leaning + "slide square")))?.pieces.first()?.drift == 0
}

// Made-up alcoves, whose true walls are known.

// A made-up alcove and its marks. The first wall point is the origin, and the last is on the x
// axis.
data Site { walls: List<Point>, marks: List<Vector> }

fn between(edit rng: random.Rng, low: F64, high: F64) -> F64 { low + (high - low) * rng.float() }

// It's from 0.6 to 3 m wide, with two or three marks that may be well or badly placed.
fn any_site(edit rng: random.Rng) -> Site {
  (width, depth) = (between(edit rng, 6000.0, 30_000.0), between(edit rng, 4000.0, 9000.0))
  walls = rough_walls(rng.below(1 << 30), rng.below(300)).map(corner => {
    nearest_point(corner.vector().times(vec2(width / 16_000.0, depth / 7000.0)))
  })

  span = width * between(edit rng, 0.4, 1.2)
  a = vec2((width - span) * rng.float(), -between(edit rng, 1000.0, 9000.0))
  b = a + vec2(span, between(edit rng, -500.0, 500.0))
  c = a + vec2(between(edit rng, -0.3, 1.3), -between(edit rng, 0.1, 1.5)).scale(span)
  Site { walls, marks: if rng.below(3) == 0 { [a, b] } else { [a, b, c] } }
}

// Each reading is out by what `error` returns, in tenths, and is written to the nearest tenth.
fn Site.measure(self, error: fn() -> F64) -> Text {
  var lines = List<Text>()
  for i, spot in @marks[1..] + @walls.map(corner => corner.vector()) {
    is_mark = i + 1 < @marks.size
    var line = if is_mark { "mark {Mark.all[i + 1].letter}" } else { "{i}" }
    for j, mark in @marks.first_items(i + 1) {
      line.add(" {Mark.all[j].letter}={(((spot - mark).length() + error()) / 10.0).to_fixed(1)}")
    }

    lines.push(if is_mark and i == 1 { line + " near" } else { line })
  }

  lines.join("\n")
}

// Where a spot is, for someone who stands at `origin` with `right` along their x axis.
fn seen_from(origin: Vector, right: Vector, spot: Vector) -> Vector {
  across = (right - origin).normalize_or_zero()
  vec2(across.dot(spot - origin), across.cross(spot - origin))
}

// The sine of the squarest angle at which tapes from any two of the marks meet at this spot.
fn best_sine(marks: [Vector], spot: Vector) -> F64 {
  ways = marks.map(mark => (mark - spot).normalize_or_zero())
  ways.flat_map(one => ways.map(other => one.cross(other))).max() else panic("there are marks")
}

fn expect_small_errors_are_covered(seed: u32) {
  var rng = random.new(seed)
  site = any_site(edit rng)
  text = site.measure(() => if rng.below(2) == 0 { 4.5 } else { -4.5 })
  job = work_out(read_survey(text))
  fitted = counter_of(job) else return
  places = job.rows.filter_map(row => row.place()).map(place => place.vector())
  truth = site.walls.map(corner => seen_from(site.marks[0], site.marks[1], corner.vector()))
  for i, place in places { expect (place - truth[i]).length() < F64(fitted.clearance) }

  // The counter goes where the located points say, and the true walls are around it.
  walls = truth.map(spot => nearest_point(seen_from(places[0], places[places.size - 1], spot)))
  expect not touches(fitted, walls)
}

// The proofs are about the walls as they were located. This is about the walls as they really are.
test "with readings to the nearest millimetre, the counter slides into the true alcove" (
  seed: u16,
  roughness: Roughness,
) {
  truth = rough_walls(seed, roughness)
  var rng = random.new(seed)
  [a, b, c] = [vec2(1500.0, -3000.0), vec2(14_500.0, -3000.0), vec2(8000.0, -9000.0)].map(mark => {
    mark + vec2(rng.float(), rng.float()).scale(1000.0)
  }) else panic("there are three marks")

  mm = 10
  var text = "tolerance 5\nmark B A={tape(a, b, mm)}\n"
  text.add("mark C A={tape(a, c, mm)} B={tape(b, c, mm)} near\n")
  for i, corner in truth {
    at = corner.vector()
    text.add("{i + 1} A={tape(a, at, mm)} B={tape(b, at, mm)} C={tape(c, at, mm)}\n")
  }

  :ready(fitted, _) = outcome_of(text) else panic("every reading is right")
  expect not touches(fitted, truth)
  expect geometry.area(fitted.outline) > 0.9 * geometry.area(truth)
}

test "with every reading out by up to 0.5 mm, the counter slides in, wherever the marks are" (
  seed: u32,
) {
  expect_small_errors_are_covered(seed)
}

test "marks far to one side put a point 3.7 mm out, and the clearance covers it" {
  expect_small_errors_are_covered(1200)
}

// No clearance covers every such error. Here the counter is lined up with the true front points, so
// their errors count twice.
test "with errors of 0.5 mm as one standard deviation, under 1 counter in 100 touches a wall" {
  set_time_limit(120s)
  var rng = random.new(1), counters = 0, touching = 0
  for _ in 0..1000 {
    site = any_site(edit rng)
    text = site.measure(() => 5.0 * rng.normal())
    job = work_out(read_survey(text))
    fitted = counter_of(job) else continue
    counters += 1
    if touches(fitted, site.walls) { touching += 1 }
  }

  expect counters > 500 and 100 * touching < counters
}

// The claims say when a located point is flagged. This is about which points are located.
test "right readings are refused only where their tapes cross at under 20°" (seed: u32) {
  var rng = random.new(seed)
  site = any_site(edit rng)
  job = work_out(read_survey(site.measure(() => 0.0)))
  if job.marks.is_loose {
    expect best_sine(site.marks[..2], site.marks[2]) < 0.345 and job.flagged() == job.rows
    return
  }

  for i, row in job.rows {
    sine = best_sine(site.marks, site.walls[i].vector())
    if (sine - 0.342).abs() > 0.003 { expect row.is_flagged(30) == (sine < 0.342) }
  }

  expect job.outcome is :ready(_, _) | :remeasure
}
