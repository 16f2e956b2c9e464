// Readings can agree on an alcove of the wrong depth, as sloping tapes do. Only a measurement from
// front to back shows that.
import ./alcove { Alcove }
import ./checks { Row }
import ./geometry { Point, distance }
import ./survey { Survey }

// Its ends are indexes into the points.
pub data Measurement { front: Size, deepest: Size, length: Int }

// The depths of these two points differ by at least half of the depth of any point of the alcove.
spec fn checks_depth(from: Size, to: Size, alcove: Alcove, setback: Int) -> Bool {
  alcove.posts.get(from) is some(one)
    and alcove.posts.get(to) is some(other)
    and every i, post in alcove.posts {
      if alcove.front.left <= i <= alcove.front.right {
        2 * (one.place.y - other.place.y).abs() >= post.place.y + setback
      }
    }
}

pub spec fn is_depth_tied(survey: Survey, alcove: Alcove) -> Bool {
  any tie in survey.ties {
    checks_depth(tie.from, tie.to, alcove, survey.settings.setback)
  }
}

// The front points lie the setback in front of the counter's front edge.
pub spec fn is_set_back(alcove: Alcove, setback: Int) -> Bool {
  alcove.posts.get(alcove.front.left)?.place.y == -setback
    and alcove.posts.get(alcove.front.right)?.place.y == -setback
}

// Returns the measurement that would check the depth, or none if a tie already does.
pub fn still_to_measure(survey: Survey, rows: [Row], alcove: Alcove) -> Measurement? {
  proved require is_set_back(alcove, survey.settings.setback)
  claim (result is none) == is_depth_tied(survey, alcove)

  // It would check the depth if it were added as a tie, with either end first.
  claim if result is some(needed) {
    checks_depth(needed.front, needed.deepest, alcove, survey.settings.setback)
      and checks_depth(needed.deepest, needed.front, alcove, survey.settings.setback)
  }

  // It starts at a front point, and its length is the one in the check table.
  claim if result is some(needed) {
    (needed.front == alcove.front.left or needed.front == alcove.front.right)
      and rows.get(needed.front)?.place() is some(from)
      and rows.get(needed.deepest)?.place() is some(to)
      and needed.length == distance(from, to)
  }

  depths = alcove.posts.map(post => post.place.y + survey.settings.setback)
  (left, right) = (alcove.front.left, alcove.front.right)
  inner = depths[left..=right].find_max_by(depth => depth) else panic("the front has two points")
  deepest = left + inner
  if survey.ties.any(tie => 2 * (depths[tie.from] - depths[tie.to]).abs() >= depths[deepest]) {
    return none
  }

  // Turning the alcove rounded its points again, so the lengths come from the check table.
  from_left = distance(place_of(rows[left]), place_of(rows[deepest]))
  from_right = distance(place_of(rows[right]), place_of(rows[deepest]))
  front = if from_right < from_left { right } else { left }
  Measurement { front, deepest, length: min(from_left, from_right) }
}

pub fn place_of(row: Row) -> Point {
  row.place() else panic("an alcove's points were all located")
}
