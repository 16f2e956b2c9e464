import random
import vectors { vec2 }
import ./geometry { Point, Vector }
import ./helpers { rough_walls }
import ./parse { read_survey }
import ./clearance

const box = "mark B A=800\n1 A=0 B=800\n2 A=600 B=1000\n3 A=1000 B=600\n4 A=800 B=0\n"

fn outcome_of(text: Str) -> Outcome { work_out(read_survey(text)).outcome }

test "the clearance grows to the largest disagreement that was accepted" {
  (extra_lines, clearance) = each(
    ("", 30),
    ("clearance 1", 10),
    ("clearance 1\ntie 2 3 802", 20),
    ("tolerance 10\ntie 2 3 808", 80),
  )
  expect work_out(read_survey(box + extra_lines)).counter()?.clearance == clearance
}

test "a survey can rule out a slanted slide" {
  leaning = "mark B A=800\n1 A=0 B=800\n2 A=603 B=952.7\n3 A=1048.6 B=603\n4 A=800 B=0\n"
  expect work_out(read_survey(leaning)).counter()?.drift == 100
  expect work_out(read_survey(leaning + "slide square")).counter()?.drift == 0
}

test "says why there's no counter" {
  expect outcome_of(box + "tie 2 3 810") is :remeasure
  expect outcome_of(box + "setback 600") is :no_room
  expect outcome_of(box.replace("1 A=0 B=800", "1 A=800 B=0")) is :no_alcove(:no_opening)
}

test "swapped marks are refused, and don't give a mirrored counter" {
  swapped = "mark B A=800\n1 B=0 A=800\n2 B=600 A=1000\n3 B=1000 A=600\n4 B=800 A=0\n"
  expect outcome_of(swapped) is :no_alcove(:inside_out)
}

fn tape(from: Vector, to: Vector) -> F64 { ((to - from).length() / 10.0).round() }

type Roughness = Int where 0 <= it <= 300

// The proofs are about the walls as they were located. This is about the walls as they really are.
test "with readings to the nearest millimetre, the counter slides into the true alcove" (
  seed: u16,
  roughness: Roughness,
) {
  truth = rough_walls(seed, roughness)
  var rng = random.new(seed)
  [a, b, c] = [vec2(1500.0, -3000.0), vec2(14_500.0, -3000.0), vec2(8000.0, -9000.0)].map(mark => {
    mark + vec2(rng.float(), rng.float()).scale(1000.0)
  }) else panic("there are three marks")

  var text = "tolerance 5\nmark B A={tape(a, b)}\nmark C A={tape(a, c)} B={tape(b, c)} near\n"
  for i, corner in truth {
    at = corner.vector()
    text.add("{i + 1} A={tape(a, at)} B={tape(b, at)} C={tape(c, at)}\n")
  }

  :ready(fitted, _) = outcome_of(text) else panic("every reading is right")
  for edge in fitted.edges() {
    for wall in geometry.segments(truth) { expect clearance.is_clear(edge, wall, fitted.drift, 1) }
  }

  expect geometry.area(fitted.outline) > 0.9 * geometry.area(truth)
}
