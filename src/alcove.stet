// Joins the located points into walls, and turns them so that y = 0 is the line through the front
// points, or the setback behind it. The counter's "front edge" is always its own, which lies any
// overhang in front of y = 0.
import ./frame { is_square_to, square_to }
import ./geometry { Length, Point, Segment, distance, segments }
import ./survey { Front, Number }

pub data Post { number: Number, place: Point }

pub data Alcove {
  posts: List<Post>,
  // The counter goes in between these two posts. Any walls beyond them can still be in its way.
  front: Front,
  overhang: Length = 0,  // how far the counter stands out in front of y = 0
}

pub type Problem = no_opening | inside_out | walls_cross(Number, Number)

pub fn Alcove.corners(self) -> List<Point> { @posts.map(post => post.place) }
pub fn Alcove.walls(self) -> List<Segment> { segments(@corners()) }

// The posts from one side of the opening round to the other.
pub fn Alcove.inner_posts(self) -> [Post] { @posts[@front.left..=@front.right] }

// The alcove has these posts, with the same numbers, in the same order and the same distances
// apart. They've only been turned and shifted to put the front where the survey wants it.
pub spec fn is_built_from(alcove: Alcove, posts: [Post], front: Front, setback: Int) -> Bool {
  alcove.front == front
    and alcove.posts.size == posts.size
    and front.right < posts.size
    and every i, post in alcove.posts {
      line = Segment { from: posts[front.left].place, to: posts[front.right].place }
      post.number == posts[i].number
        and is_square_to(line, setback, posts[i].place, post.place)
        and every j, other in alcove.posts {
          (distance(post.place, other.place) - distance(posts[i].place, posts[j].place)).abs() <= 2
        }
    }
}

pub fn rebuild(posts: [Post], front: Front, setback: Length, overhang: Length = 0) -> Alcove {
  require front.right < posts.size
  claim if succeeds {
    is_built_from(result, posts, front, setback) and result.overhang == overhang
  }

  claim (fails Problem.no_opening) == (posts[front.left].place == posts[front.right].place)

  line = Segment { from: posts[front.left].place, to: posts[front.right].place }
  if line.from == line.to { fail Problem.no_opening }
  places = square_to(line, setback, posts.map(post => post.place))
  turned = List.filled_by(posts.size, i => Post { number: posts[i].number, place: places[i] })
  alcove = Alcove { posts: turned, front, overhang }
  if first_crossing(alcove.walls()) is some((i, j)) {
    fail Problem.walls_cross(posts[i].number, posts[j].number)
  }

  // Swapped marks would give the alcove's mirror image, and this is the only sign of it. So points
  // that run from right to left can't be accepted.
  if geometry.area(alcove.inner_posts().map(post => post.place)) < 0.0 { fail Problem.inside_out }
  alcove
}

fn first_crossing(walls: [Segment]) -> (Size, Size)? {
  for j, wall in walls {
    for i in 0..j {
      if straddles(wall, walls[i]) and straddles(walls[i], wall) { return (i, j) }
    }
  }

  none
}

// Whether the ends of `other` are on opposite sides of the line through `line`.
fn straddles(other: Segment, line: Segment) -> Bool {
  line.side_of(other.from) * line.side_of(other.to) < 0
}
