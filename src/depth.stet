// Readings can agree on an alcove of the wrong depth, as sloping tapes do. Only a measurement from
// front to back shows that.
import ./alcove { Alcove }
import ./checks { Row }
import ./geometry { Point, distance }
import ./survey { Survey }

// Its ends are indexes into the points.
pub data Measurement { front: Size, deepest: Size, length: Int }

// Returns the measurement that would check the depth, or none if a tie already does.
pub fn still_to_measure(survey: Survey, rows: [Row], alcove: Alcove) -> Measurement? {
  // The alcove's y = 0 is the counter's front edge, which is the setback behind the front points.
  depths = alcove.posts.map(post => post.place.y + survey.settings.setback)
  (left, right) = (alcove.front.left, alcove.front.right)
  inner = depths[left..=right].find_max_by(depth => depth) else panic("the front has two points")
  deepest = left + inner
  if survey.ties.any(tie => 2 * (depths[tie.from] - depths[tie.to]).abs() >= depths[deepest]) {
    return none
  }

  // Turning the alcove rounded its points again, so the lengths come from the check table.
  from_left = distance(place_of(rows[left]), place_of(rows[deepest]))
  from_right = distance(place_of(rows[right]), place_of(rows[deepest]))
  front = if from_right < from_left { right } else { left }
  Measurement { front, deepest, length: min(from_left, from_right) }
}

fn place_of(row: Row) -> Point {
  row.place() else panic("an alcove's points were all located")
}
