// Surveys that several test files use. Each ends with a newline, so that a test can add more lines.
import ./geometry { Length, Vector, millimetres }

// 800 by 600, with the marks at its front corners.
pub const small_survey = "mark B A=800\n1 A=0 B=800\n2 A=600 B=1000\n3 A=1000 B=600\n4 A=800 B=0\n"

// The same but 1500 deep, so the tapes to its back corners cross at a narrow angle.
pub const deep_survey = "mark B A=800\n1 A=0 B=800\n2 A=1500 B=1700\n3 A=1700 B=1500\n4 A=800 B=0\n"

// 1800 by 600, with the marks 600 in front of it.
pub const plain_survey =
  "mark B A=1800\n1 A=600 B=1897.4\n2 A=1200 B=2163.3\n3 A=2163.3 B=1200\n4 A=1897.4 B=600\n"

// 3600 by 600.
pub const long_survey =
  "mark B A=3600\n1 A=600 B=3649.7\n2 A=1200 B=3794.7\n3 A=3794.7 B=1200\n4 A=3649.7 B=600\n"

// 1800 by 600, with each side wall splayed out by 120.
pub const splayed_survey = "mark B A=2000\n1 A=608.3 B=1992.5\n2 A=1200.2 B=2349.6\n3 A=2349.6 B=1200.2\n4 A=1992.5 B=608.3\n"

// What the crew would write for this distance, if they read the tape to the nearest `step` tenths.
pub fn tape(from: Vector, to: Vector, step: Length) -> Text {
  millimetres(step * geometry.nearest_tenth((to - from).length() / F64(step)))
}
