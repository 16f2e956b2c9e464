// Reads a survey file. README.md describes the format.
import printf
import ./geometry { Length, millimetres }
import ./survey {
  Clearance, Front, Mark, MarkC, Number, Reading, Settings, Side, Slab, Survey, Tie, WallPoint,
  has_unique_numbers,
}

pub data InvalidSurvey { message: Text }

// What the lines so far have said, apart from the points.
type Header {
  keys: Set<Text> = Set(),
  settings: Settings = Settings {},
  baseline: Length? = none,
  mark_c: MarkC? = none,
  ties: List<Tie> = [],
}

fn invalid(message: Str) -> InvalidSurvey { InvalidSurvey { message } }

pub fn read_survey(text: Str) -> Survey {
  claim if succeeds { has_unique_numbers(result.points) }

  var header = Header {}, points = List<WallPoint>()
  for index, line in text.trim_prefix("\u{feff}").lines() {
    read_line(edit header, edit points, line) catch e {
      fail invalid("line {index + 1}: {e.message}")
    }
  }

  baseline = header.baseline
    else fail invalid("there's no distance between the marks, as in `mark B A=1500`")
  if points.size < 3 { fail invalid("an alcove needs at least three points") }
  if header.mark_c is none and points.first_where(uses_mark_c) is some(point) {
    fail invalid("point {point.number} is measured from C, but there's no `mark C` line")
  }

  Survey { settings: header.settings, baseline, mark_c: header.mark_c, points, ties: header.ties }
}

fn uses_mark_c(point: WallPoint) -> Bool { point.readings.any(reading => reading.mark == :c) }

fn read_line(edit header: Header, edit points: List<WallPoint>, line: Str) {
  claim if has_unique_numbers(old points) { has_unique_numbers(points) }

  (content, _) = line.cut('#')
  words = content.words().list()
  first = words.first() else return
  if not first[0].is_digit() {
    header.read(words, points)
    return
  }

  number = read_number(first)
  if points.any(point => point.number == number) { fail invalid("point {number} is listed twice") }
  (readings, side) = read_tapes(words[1..])
  points.push(WallPoint { number, readings, side })
}

const not_both = "a survey can't have both `overhang` and `setback`"

fn Header.read(edit self, words: [Str], points: [WallPoint]) {
  match words {
    ["tie", from, to, length] => {
      tie = Tie { from: find(from, points), to: find(to, points), length: read_length(length) }
      if tie.from == tie.to { fail invalid("a tie needs two different points") }
      @ties.push(tie)
      return
    }
    ["joint", length] => {
      add_joint(edit @settings.joints, read_length(length))
      return
    }
    ["job", _, ..] => @settings.job = printf.replace_control_chars(words[1..].join(" "))
    ["tolerance", length] => @settings.tolerance = read_length(length)
    ["clearance", length] => @settings.clearance =
      Clearance.of(read_length(length)) else fail invalid("a counter needs some clearance to slide")
    ["filler", length] => @settings.filler = read_length(length)
    ["slide", "square"] => @settings.slides_square = true
    ["front", left, right] => @settings.front = read_front(left, right, points)
    ["setback", _] if @keys.has("overhang") => fail invalid(not_both)
    ["overhang", _] if @keys.has("setback") => fail invalid(not_both)
    ["setback", length] => @settings.setback = read_length(length)
    ["overhang", length] => @settings.overhang = read_length(length)
    ["slab", width, depth] => @settings.slab = Slab {
      width: read_length(width),
      depth: read_length(depth),
    }
    ["mark", "B", ..] => @baseline = read_baseline(words[2..])
    ["mark", "C", ..] => @mark_c = read_mark_c(words[2..])
    else => fail invalid("expected a point, a mark or a setting, but found `{words.join(" ")}`")
  }

  key = words.first_items(if words[0] == "mark" { 2 } else { 1 }).join(" ")
  if @keys.has(key) { fail invalid("`{key}` is given twice") }
  @keys.add(key)
}

const max_joints = 9

fn add_joint(edit joints: List<Length>, joint: Length) {
  if joints.has(joint) { fail invalid("joint {millimetres(joint)} is given twice") }
  if joints.size == max_joints { fail invalid("there can be at most {max_joints} joints") }
  joints.push(joint)
  joints.sort()
}

fn find(word: Str, points: [WallPoint]) -> Size {
  number = read_number(word)
  points.find_where(point => point.number == number)
    else fail invalid("point {number} isn't listed above this line")
}

fn read_front(left_word: Str, right_word: Str, points: [WallPoint]) -> Front {
  (left, right) = (find(left_word, points), find(right_word, points))
  if left >= right {
    fail invalid("the front needs its left point and then its right one")
  }

  Front { left, right }
}

fn read_baseline(words: [Str]) -> Length {
  ([Reading { mark: :a, length }], none) = read_tapes(words)
    else fail invalid("mark B needs just its distance from A, as in `mark B A=1500`")
  if length == 0 { fail invalid("marks A and B can't be in the same place") }
  length
}

fn read_mark_c(words: [Str]) -> MarkC {
  ([Reading { mark: :a, length: from_a }, Reading { mark: :b, length: from_b }], some(side)) =
    read_tapes(words) else fail invalid(
      "mark C needs two distances and near or far, as in `mark C A=900 B=950 near`"
    )
  MarkC { from_a, from_b, side }
}

// Reads words such as `A=812 B=1410.5 near`, and puts the readings in the order of their marks.
fn read_tapes(words: [Str]) -> (List<Reading>, Side?) {
  var readings = List<Reading>(), side: Side? = none
  for word in words {
    if Side.from_name(word) is some(named) {
      if side is not none { fail invalid("near or far is given twice") }
      side = named
      continue
    }

    reading = read_reading(word)
    if readings.any(other => other.mark == reading.mark) {
      fail invalid("there are two readings from {reading.mark.letter}")
    }

    readings.push(reading)
  }

  (readings.sorted_by(reading => Int(reading.mark)), side)
}

fn read_reading(word: Str) -> Reading {
  (letter, some(length)) =
    word.cut('=') else fail invalid("expected a reading such as A=812, but found `{word}`")
  mark = Mark.all.first_where(mark => mark.letter == letter)
    else fail invalid("the marks are A, B and C, and not `{letter}`")
  Reading { mark, length: read_length(length) }
}

type Millimetres = Decimal(1)

fn read_length(word: Str) -> Length {
  // Decimal would also read 1e3, which is a typing mistake, and 1.500, which is in metres.
  decimals = word.cut('.').1?.size else 0
  is_plain = decimals <= 1 and word.bytes.all(byte => byte is '0'..='9' | '.')
  if is_plain
      and Millimetres.read(word) is some(amount)
      and Length.of(amount.units) is some(length) {
    return length
  }

  fail invalid("`{word}` isn't a length from 0 to 100000 mm, with at most one decimal")
}

fn read_number(word: Str) -> Number {
  if word.parse_digits(10) is some(digits) and Number.of(digits) is some(number) { return number }
  fail invalid("`{word}` isn't a point's number")
}
