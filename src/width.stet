// Readings can agree on an alcove of the wrong width, as they do if the distance between two marks
// is wrong. Only a measurement from side to side shows that.
import ./alcove { Alcove }
import ./survey { Survey }

// Along the front, the ends of a tie are at least half as far apart as the front points.
pub spec fn is_width_tied(survey: Survey, alcove: Alcove) -> Bool {
  alcove.posts.get(alcove.front.left) is some(left)
    and alcove.posts.get(alcove.front.right) is some(right)
    and any tie in survey.ties {
      alcove.posts.get(tie.from) is some(one)
        and alcove.posts.get(tie.to) is some(other)
        and 2 * (one.place.x - other.place.x).abs() >= (right.place.x - left.place.x).abs()
    }
}
