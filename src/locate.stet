// Finds where tapes from the marks meet. Mark A is the origin, and mark B lies along the x axis.
import ./geometry { Length, Point, distance, nearest_point }
import ./survey { Mark, Side, Survey, WallPoint }

// Where tapes cross at under 20°, half a millimetre on each can move the point by 3 mm.
const least_sine = 0.342

// The errors in a point's tapes and in mark C's can add up to this, however tight the tolerance is.
const usual_error = 30

// Where tapes cross at 20°, rounding right readings to a tenth can move their place this far.
const rounding = 5

const origin = Point { x: 0, y: 0 }

// How firmly two tapes fix a place: the sine of the angle between them, in thousandths. An error in
// a reading moves the place in inverse proportion to it.
pub type Firmness = Int where 1 <= it <= 1000

pub data Marks {
  b: Point,
  c: Point?,
  c_firmness: Firmness = 1000,
  // Mark C's distances make no triangle with A and B, or one too flat to fix it.
  is_loose: Bool = false,
}

// The firmness is that of the mark.
pub data Tape { mark: Mark, from: Point, length: Length, firmness: Firmness = 1000 }

pub fn place_marks(survey: Survey) -> Marks {
  b = Point { x: survey.baseline, y: 0 }
  c = survey.mark_c else return Marks { b, c: none }
  from_a = Tape { mark: :a, from: origin, length: c.from_a }
  from_b = Tape { mark: :b, from: b, length: c.from_b }
  if cross(from_a, from_b) is some(crossing) and crossing.sine >= least_sine {
    Marks { b, c: crossing.place_on(c.side), c_firmness: crossing.firmness }
  } else {
    Marks { b, c: none, is_loose: true }
  }
}

pub fn Marks.place(self, mark: Mark) -> Point? {
  match mark {
    :a => origin
    :b => @b
    :c => @c
  }
}

pub fn Marks.tapes(self, point: WallPoint) -> List<Tape> {
  if @is_loose { return [] }
  point.readings.map(reading => Tape {
    mark: reading.mark,
    from: @place(reading.mark) else panic("a survey only has readings from its own marks"),
    length: reading.length,
    firmness: if reading.mark == :c { @c_firmness } else { 1000 },
  })
}

// How far the reading is from the distance to this place.
pub fn Tape.misfit(self, place: Point) -> Int { (@length - distance(@from, place)).abs() }

// The two places where two tapes meet, and the sine of the angle between the tapes there.
data Crossing { marks: (Mark, Mark), near: Point, far: Point, sine: F64, firmness: Firmness }

fn Crossing.place_on(self, side: Side) -> Point {
  if side == :near { @near } else { @far }
}

fn cross(first: Tape, second: Tape) -> Crossing? {
  if first.length == 0 or second.length == 0 { return none }
  between = second.from.vector() - first.from.vector()
  span = between.length()
  (r, s) = (F64(first.length), F64(second.length))
  along = (r * r - s * s + span * span) / (2.0 * span)
  if span == 0.0 or along.abs() > r { return none }

  aside = (r * r - along * along).sqrt()
  foot = first.from.vector() + between.scale(along / span)
  offset = between.perpendicular().scale(aside / span)
  (one, other) = (nearest_point(foot + offset), nearest_point(foot - offset))
  (near, far) = if one.y < other.y { (one, other) } else { (other, one) }
  sine = span * aside / (r * s)

  // A mark that's loosely fixed passes its error on.
  firmness = (sine * F64(min(first.firmness, second.firmness))).round().to_int_clamped(1, 1000)
  Crossing { marks: (first.mark, second.mark), near, far, sine, firmness }
}

// Why a point's readings don't say where it is.
pub type Doubt =
  | loose_marks
  | too_few_readings
  | tapes_do_not_meet
  | flat_crossing
  | two_places
  | wrong_side
  | in_front

pub data Fix {
  // Where the point is according to each pair of tapes that cross well. The best pair comes first.
  places: List<Point> = [],
  // The marks whose readings the other two can't predict.
  unchecked: List<Mark> = [],
  doubt: Doubt? = none,
  firmness: Firmness = 1000,  // of the first place, if there's no doubt
}

// Every other place is within this limit of the first, with 0.5 mm to spare.
pub spec fn Fix.is_within(self, limit: Int) -> Bool {
  limit >= 0 and every place in @places {
    place == @places[0] or distance(@places[0], place) + 5 <= limit
  }
}

// How far the point is from its first place, at most, if another pair of tapes is the right one.
pub fn Fix.spread(self) -> Int {
  claim every limit: Int { @is_within(limit) == (result <= limit) }

  others = @places.filter(place => place != @places[0])
  others.map(place => distance(@places[0], place) + rounding).max() else 0
}

// Any of the distances between loose marks may be the wrong one, so they locate nothing.
pub fn Marks.fix(self, point: WallPoint, tolerance: Length) -> Fix {
  if @is_loose { Fix { doubt: :loose_marks } } else { locate(@tapes(point), point.side, tolerance) }
}

fn locate(tapes: [Tape], side: Side?, tolerance: Length) -> Fix {
  claim result.doubt is not none or (result.places.size > 0 and tapes.size >= 2)
  claim (result.doubt == :too_few_readings) == (tapes.size < 2)
  claim if result.doubt == :two_places { tapes.size == 2 }

  // Three readings never pass with a point on the other side of A and B from where the crew said.
  // To say nothing is to say far.
  claim if tapes.size > 2 and result.doubt is none {
    (side == :near or result.places[0].y >= -tolerance)
      and (side != :near or result.places[0].y <= tolerance)
  }

  if tapes.size < 2 { return Fix { doubt: :too_few_readings } }
  fix = where_tapes_meet(tapes, side, tolerance)
  if tapes.size == 2 or fix.doubt is not none { return fix }
  depth = fix.places[0].y
  is_on_its_side = if side == :near { depth <= tolerance } else { depth >= -tolerance }
  if is_on_its_side { return fix }
  Fix { places: [fix.places[0]], doubt: if side is none { :in_front } else { :wrong_side } }
}

fn where_tapes_meet(tapes: [Tape], side: Side?, tolerance: Length) -> Fix {
  if tapes.first_where(tape => tape.length == 0) is some(at_mark) {
    return Fix { places: [at_mark.from], firmness: at_mark.firmness }
  }

  var crossings = List<Crossing>()
  for i, tape in tapes {
    crossings.extend(tapes[..i].filter_map(earlier => cross(earlier, tape)))
  }

  crossings.sort_by(crossing => -crossing.sine)
  best = crossings.first() else return Fix { doubt: :tapes_do_not_meet }
  if best.sine < least_sine { return Fix { places: [best.far], doubt: :flat_crossing } }
  place = choose(best, tapes, side, tolerance)
    else return Fix { places: [best.far], doubt: :two_places }

  good = crossings.filter(crossing => crossing.sine >= least_sine)
  others = good[1..].map(other => {
    if distance(other.near, place) < distance(other.far, place) { other.near } else { other.far }
  })

  unchecked = tapes
    .map(tape => tape.mark)
    .filter(mark => good.all(crossing => crossing.marks.0 == mark or crossing.marks.1 == mark))
  Fix { places: [place] + others, unchecked, firmness: best.firmness }
}

// Picks one of a crossing's two places: by the spare tape if there is one, or else by the crew's
// word, or else the only one that's behind the line from A to B.
fn choose(crossing: Crossing, tapes: [Tape], side: Side?, tolerance: Length) -> Point? {
  if tapes.size > 2 {
    return [crossing.far, crossing.near].min_by(place => tapes.sum(tape => tape.misfit(place)))
  }

  // A and B fix their own line. With mark C, a place this close to it may be on either side.
  has_c = tapes.any(tape => tape.mark == :c)
  slack = if has_c { max(tolerance, usual_error) * 1000 / crossing.firmness } else { 0 }
  (near, far) = (crossing.near.y, crossing.far.y)
  is_settled = match side {
    none => near < -slack and far >= 0
    some(:far) => far - near > 2 * slack
    // If both places are on the room's side of A and B, the crew would call either of them near.
    some(:near) => far - near > 2 * slack and far >= slack
  }

  if is_settled { crossing.place_on(side else :far) } else { none }
}
