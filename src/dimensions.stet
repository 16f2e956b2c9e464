// Readings can agree on an alcove of the wrong depth, as sloping tapes do, or of the wrong width,
// as they do if the distance between two marks is wrong. Only a measurement that runs the same way
// shows that, so this says which one is still needed.
import ./alcove { Alcove }
import ./checks { Row }
import ./geometry { distance }
import ./survey { Survey }

pub type Dimension = depth | width

// Its ends are indexes into the points.
pub data Measurement { from: Size, to: Size, length: Int }

// The depths of these two points differ by at least half of the depth of any point of the alcove.
spec fn checks_depth(from: Size, to: Size, alcove: Alcove, setback: Int) -> Bool {
  alcove.posts.get(from) is some(one)
    and alcove.posts.get(to) is some(other)
    and every i, post in alcove.posts {
      if alcove.front.left <= i <= alcove.front.right {
        2 * (one.place.y - other.place.y).abs() >= post.place.y + setback
      }
    }
}

// Along the front, these two points are at least half as far apart as the front points.
spec fn checks_width(from: Size, to: Size, alcove: Alcove) -> Bool {
  alcove.posts.get(from) is some(one)
    and alcove.posts.get(to) is some(other)
    and alcove.posts.get(alcove.front.left) is some(left)
    and alcove.posts.get(alcove.front.right) is some(right)
    and 2 * (one.place.x - other.place.x).abs() >= (right.place.x - left.place.x).abs()
}

spec fn would_check(
  dimension: Dimension,
  from: Size,
  to: Size,
  alcove: Alcove,
  setback: Int,
) -> Bool {
  match dimension {
    :depth => checks_depth(from, to, alcove, setback)
    :width => checks_width(from, to, alcove)
  }
}

pub spec fn is_tied(dimension: Dimension, survey: Survey, alcove: Alcove) -> Bool {
  any tie in survey.ties {
    would_check(dimension, tie.from, tie.to, alcove, survey.settings.setback)
  }
}

// The front points lie the setback in front of y = 0.
pub spec fn is_set_back(alcove: Alcove, setback: Int) -> Bool {
  alcove.posts.get(alcove.front.left)?.place.y == -setback
    and alcove.posts.get(alcove.front.right)?.place.y == -setback
}

// Returns the measurement that would check this dimension, or none if a tie already does.
pub fn still_to_measure(
  dimension: Dimension,
  survey: Survey,
  rows: [Row],
  alcove: Alcove,
) -> Measurement? {
  proved require is_set_back(alcove, survey.settings.setback)
  claim (result is none) == is_tied(dimension, survey, alcove)

  // It would check the dimension if it were added as a tie, with either end first.
  claim if result is some(needed) {
    would_check(dimension, needed.from, needed.to, alcove, survey.settings.setback)
      and would_check(dimension, needed.to, needed.from, alcove, survey.settings.setback)
  }

  // The depth starts at a front point, and the width runs from one to the other.
  claim if result is some(needed) {
    match dimension {
      :depth => needed.from == alcove.front.left or needed.from == alcove.front.right
      :width => needed.from == alcove.front.left and needed.to == alcove.front.right
    }
  }

  // Its length is the one in the check table.
  claim if result is some(needed) {
    rows.get(needed.from)?.place() is some(start)
      and rows.get(needed.to)?.place() is some(end)
      and needed.length == distance(start, end)
  }

  (from, to) = match dimension {
    :depth => front_to_back(rows, alcove)
    :width => (alcove.front.left, alcove.front.right)
  }

  whole = dimension.between(from, to, alcove)
  if survey.ties.any(tie => 2 * dimension.between(tie.from, tie.to, alcove) >= whole) {
    return none
  }

  Measurement { from, to, length: length_between(from, to, rows) }
}

// How far apart two points are in this dimension alone.
fn Dimension.between(self, from: Size, to: Size, alcove: Alcove) -> Int {
  (one, other) = (alcove.posts[from].place, alcove.posts[to].place)
  match self {
    :depth => (one.y - other.y).abs()
    :width => (one.x - other.x).abs()
  }
}

// From the nearer front point to the deepest point between the two.
fn front_to_back(rows: [Row], alcove: Alcove) -> (Size, Size) {
  (left, right) = (alcove.front.left, alcove.front.right)
  inner =
    alcove.inner_posts().find_max_by(post => post.place.y) else panic("the front has two points")
  deepest = left + inner
  is_right_nearer = length_between(right, deepest, rows) < length_between(left, deepest, rows)
  (if is_right_nearer { right } else { left }, deepest)
}

// Turning the alcove rounded its points again, so lengths come from the check table.
fn length_between(from: Size, to: Size, rows: [Row]) -> Int {
  distance(rows[from].known_place(), rows[to].known_place())
}
