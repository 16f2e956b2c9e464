// Readings can agree on an alcove of the wrong width, as they do if the distance between two marks
// is wrong. Only a measurement from side to side shows that.
import ./alcove { Alcove }
import ./checks { Row }
import ./depth { place_of }
import ./geometry { distance }
import ./survey { Survey }

// Along the front, the ends of a tie are at least half as far apart as the front points.
pub spec fn is_width_tied(survey: Survey, alcove: Alcove) -> Bool {
  alcove.posts.get(alcove.front.left) is some(left)
    and alcove.posts.get(alcove.front.right) is some(right)
    and any tie in survey.ties {
      alcove.posts.get(tie.from) is some(one)
        and alcove.posts.get(tie.to) is some(other)
        and 2 * (one.place.x - other.place.x).abs() >= (right.place.x - left.place.x).abs()
    }
}

// Returns the length between the front points, or none if a tie already checks the width.
pub fn still_to_measure(survey: Survey, rows: [Row], alcove: Alcove) -> Int? {
  claim (result is none) == is_width_tied(survey, alcove)
  claim if result is some(length) {
    rows.get(alcove.front.left)?.place() is some(from)
      and rows.get(alcove.front.right)?.place() is some(to)
      and length == distance(from, to)
  }

  (left, right) = (alcove.front.left, alcove.front.right)
  opening = along_front(left, right, alcove)
  if survey.ties.any(tie => 2 * along_front(tie.from, tie.to, alcove) >= opening) { return none }
  distance(place_of(rows[left]), place_of(rows[right]))
}

fn along_front(from: Size, to: Size, alcove: Alcove) -> Int {
  (alcove.posts[to].place.x - alcove.posts[from].place.x).abs()
}
