// Lengths and positions. They're whole tenths of a millimetre, so that checks on them are exact.

// Anything that a tape can measure: up to 100 m.
pub type Length = Int where 0 <= it <= 1_000_000

// Writes tenths as millimetres, such as 1794.5 or 600.0.
pub fn millimetres(tenths: Int) -> Text {
  sign = if tenths < 0 { "-" } else { "" }
  "{sign}{tenths.abs() / 10}.{tenths.abs() % 10}"
}

expect millimetres(17_945) == "1794.5"
  and millimetres(6000) == "600.0"
  and millimetres(-4) == "-0.4"
