// Checks each point's spare measurements, and decides which points have to be measured again.
import ./geometry { Length, Point, distance, squared_distance }
import ./locate { Fix, Marks, Tape }
import ./survey { Number, Reading, Survey, Tie, WallPoint }

pub data TieCheck { other: Number, misfit: Int }

// One line of the check table.
pub data Row {
  number: Number,
  readings: List<Reading>,
  tapes: List<Tape>,
  fix: Fix,
  misfit: Int,  // the most that any reading is off, at any of the fix's places
  ties: List<TieCheck> = [],
}

pub fn Row.place(self) -> Point? { @fix.places.first() }

// For a point that isn't flagged.
pub fn Row.known_place(self) -> Point {
  @place() else panic("a point that isn't flagged has a place")
}

pub fn Row.is_flagged(self, tolerance: Length) -> Bool {
  claim result == (@fix.doubt is not none or @off_by() > tolerance)

  @fix.doubt is not none or @misfit > tolerance or @ties.any(tie => tie.misfit > tolerance)
}

// The most that any of the point's measurements is off.
pub fn Row.off_by(self) -> Int {
  claim every limit: Length {
    (result <= limit) == (@misfit <= limit and every tie in @ties { tie.misfit <= limit })
  }

  max(@misfit, @ties.map(tie => tie.misfit).max() else 0)
}

// The true distance is within the tolerance of the reading, once it's rounded to a tenth.
pub spec fn agrees(length: Int, from: Point, to: Point, tolerance: Int) -> Bool {
  opaque
  longest = 2 * (length + tolerance) + 1
  shortest = 2 * (length - tolerance) - 1
  4 * squared_distance(from, to) < longest * longest
    and (shortest <= 0 or shortest * shortest <= 4 * squared_distance(from, to))
}

// Wherever a pair of the point's tapes puts it, all of its readings agree with that.
pub spec fn readings_agree(
  point: WallPoint,
  marks: Marks,
  places: [Point],
  tolerance: Int,
) -> Bool {
  every reading in point.readings {
    every place in places {
      marks.place(reading.mark) is some(mark) and agrees(reading.length, mark, place, tolerance)
    }
  }
}

spec fn Row.is_located(self) -> Bool { @fix.doubt is none and @fix.places.size > 0 }

// If both of its ends were located, the tie is within the limit of the distance between them.
pub spec fn tie_agrees(tie: Tie, rows: [Row], limit: Int) -> Bool {
  if rows.get(tie.from) is some(from)
      and rows.get(tie.to) is some(to)
      and from.is_located()
      and to.is_located() {
    (tie.length - distance(from.fix.places[0], to.fix.places[0])).abs() <= limit
  }
}

// The readings to this point, and the ties at it, all agree with the table to within the limit.
pub spec fn all_agree(survey: Survey, marks: Marks, rows: [Row], index: Size, limit: Int) -> Bool {
  index < rows.size
    and index < survey.points.size
    and readings_agree(survey.points[index], marks, rows[index].fix.places, limit)
    and every tie in survey.ties {
      if tie.from == index or tie.to == index { tie_agrees(tie, rows, limit) }
    }
}

pub fn check_points(survey: Survey, marks: Marks) -> List<Row> {
  // Every point has one row, with its own number, and is placed by its own readings.
  claim result.size == survey.points.size
  claim every i, row in result { row.number == survey.points[i].number }
  claim every i, row in result {
    point = survey.points[i]
    row.readings == point.readings
      and row.tapes == marks.tapes(point)
      and row.fix == marks.fix(point, survey.settings.tolerance)
  }

  // A point that isn't flagged was located.
  claim every row in result {
    row.is_flagged(survey.settings.tolerance) or row.fix.places.size > 0
  }

  // "Off by" is the tightest limit within which a point's readings and ties all agree.
  claim every i, row in result {
    every limit: Length {
      (row.off_by() <= limit) == all_agree(survey, marks, result, i, limit)
    }
  }

  rows = survey.points.map(point => check_point(point, marks, survey.settings.tolerance))
  List.filled_by(rows.size, i => Row { ..rows[i], ties: check_ties(i, rows, survey.ties) })
}

// A point that's in doubt may have a place for the map, but that's only a guess.
fn place_at(rows: [Row], index: Size) -> Point? {
  row = try rows.get(index)
  if row.fix.doubt is none { row.place() } else { none }
}

fn check_ties(index: Size, rows: [Row], ties: [Tie]) -> List<TieCheck> {
  claim every tie in ties {
    if check_tie(index, rows, tie) is some(checked) { result.has(checked) }
  }

  claim every checked in result {
    any tie in ties { check_tie(index, rows, tie) == checked }
  }

  ties.filter_map(tie => check_tie(index, rows, tie))
}

// Returns none if the tie doesn't touch this point, or one of its ends couldn't be located.
fn check_tie(index: Size, rows: [Row], tie: Tie) -> TieCheck? {
  if index != tie.from and index != tie.to { return none }
  span = distance(try place_at(rows, tie.from), try place_at(rows, tie.to))
  other = if index == tie.from { tie.to } else { tie.from }
  TieCheck { other: rows[other].number, misfit: (tie.length - span).abs() }
}

fn check_point(point: WallPoint, marks: Marks, tolerance: Length) -> Row {
  claim result.number == point.number
  claim result.fix.doubt is not none or result.fix.places.size > 0
  claim result.readings == point.readings and result.tapes == marks.tapes(point)
  claim result.fix == marks.fix(point, tolerance)
  claim every limit: Length {
    (result.misfit <= limit) == readings_agree(point, marks, result.fix.places, limit)
  }

  tapes = marks.tapes(point)
  fix = marks.fix(point, tolerance)
  misfit = worst_misfit(tapes, fix.places)
  prove every tape in tapes {
    every place in fix.places {
      every limit: Length {
        (tape.misfit(place) <= limit) == agrees(tape.length, tape.from, place, limit)
      }
    }
  }

  Row { number: point.number, readings: point.readings, tapes, fix, misfit }
}

fn worst_misfit(tapes: [Tape], places: [Point]) -> Int {
  claim result >= 0
  claim every tape in tapes {
    every place in places { tape.misfit(place) <= result }
  }

  claim result == 0 or any tape in tapes {
    any place in places { tape.misfit(place) == result }
  }

  var worst = 0
  for tape in tapes {
    for place in places { worst = max(worst, tape.misfit(place)) }
  }

  worst
}
