// Checks each point's spare measurements, and decides which points have to be measured again.
import ./geometry { Length, Point, squared_distance }
import ./locate { Fix, Marks, Tape }
import ./survey { Number, Survey, WallPoint }

// One line of the check table.
pub data Row {
  number: Number,
  tapes: List<Tape>,
  fix: Fix,
  misfit: Int,  // the most that any reading is off, at any of the fix's places
}

pub fn Row.place(self) -> Point? { @fix.places.first() }

pub fn Row.is_flagged(self, tolerance: Length) -> Bool {
  @fix.doubt is not none or @misfit > tolerance
}

// The true distance is within the tolerance of the reading, once it's rounded to a tenth.
pub spec fn agrees(length: Int, from: Point, to: Point, tolerance: Int) -> Bool {
  opaque
  longest = 2 * (length + tolerance) + 1
  shortest = 2 * (length - tolerance) - 1
  4 * squared_distance(from, to) < longest * longest
    and (shortest <= 0 or shortest * shortest <= 4 * squared_distance(from, to))
}

proof fn misfit_is_exact(tape: Tape, place: Point, tolerance: Length) {
  claim (tape.misfit(place) <= tolerance) == agrees(tape.length, tape.from, place, tolerance)
}

// Wherever a pair of the point's tapes puts it, all of its readings agree with that.
pub spec fn readings_agree(
  point: WallPoint,
  marks: Marks,
  places: [Point],
  tolerance: Int,
) -> Bool {
  every reading in point.readings {
    every place in places {
      marks.place(reading.mark) is some(mark) and agrees(reading.length, mark, place, tolerance)
    }
  }
}

pub fn check_points(survey: Survey, marks: Marks) -> List<Row> {
  // Every point has one row, with its own number.
  claim result.size == survey.points.size
  claim every i, row in result { row.number == survey.points[i].number }

  // A point that isn't flagged was located, and its readings agree.
  claim every i, row in result {
    if not row.is_flagged(survey.settings.tolerance) {
      row.fix.places.size > 0
        and readings_agree(survey.points[i], marks, row.fix.places, survey.settings.tolerance)
    }
  }

  survey.points.map(point => check_point(point, marks, survey.settings.tolerance))
}

fn check_point(point: WallPoint, marks: Marks, tolerance: Length) -> Row {
  claim result.number == point.number
  claim result.fix.doubt is not none or result.fix.places.size > 0
  claim (result.misfit <= tolerance) == readings_agree(point, marks, result.fix.places, tolerance)

  tapes = marks.tapes(point)
  fix = locate.locate(tapes, point.side, tolerance)
  misfit = worst_misfit(tapes, fix.places)
  prove every tape in tapes {
    every place in fix.places {
      (tape.misfit(place) <= tolerance) == agrees(tape.length, tape.from, place, tolerance)
    }
  } by {
    misfit_is_exact(tape, place, tolerance)
  }

  prove every i, reading in point.readings {
    tapes[i].length == reading.length and marks.place(reading.mark) == tapes[i].from
  }

  Row { number: point.number, tapes, fix, misfit }
}

fn worst_misfit(tapes: [Tape], places: [Point]) -> Int {
  claim result >= 0
  claim every tape in tapes {
    every place in places { tape.misfit(place) <= result }
  }

  claim result == 0 or any tape in tapes {
    any place in places { tape.misfit(place) == result }
  }

  var worst = 0
  for tape in tapes {
    for place in places { worst = max(worst, tape.misfit(place)) }
  }

  worst
}
