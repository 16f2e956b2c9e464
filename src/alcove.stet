// Joins the located points into walls, and turns them so that the counter's front edge is y = 0.
import vectors { vec2 }
import ./geometry { Length, Point, Segment, nearest_point, segments }
import ./survey { Front, Number }

pub data Post { number: Number, place: Point }

pub data Alcove {
  posts: List<Post>,
  // The counter goes in between these two posts. Any walls beyond them can still be in its way.
  front: Front,
}

pub type Problem = no_opening | inside_out | walls_cross(Number, Number)

pub fn Alcove.corners(self) -> List<Point> { @posts.map(post => post.place) }
pub fn Alcove.walls(self) -> List<Segment> { segments(@corners()) }

// The posts from one side of the opening round to the other.
pub fn Alcove.inner_posts(self) -> [Post] { @posts[@front.left..=@front.right] }

pub fn rebuild(posts: [Post], front: Front, setback: Length) -> Alcove {
  claim if succeeds { result.posts.size == posts.size }

  start = posts[front.left].place.vector()
  across = (posts[front.right].place.vector() - start).normalize() else fail Problem.no_opening
  turned = posts.map(post => {
    offset = post.place.vector() - start
    Post {
      number: post.number,
      place: nearest_point(vec2(across.dot(offset), across.cross(offset) - F64(setback))),
    }
  })

  alcove = Alcove { posts: turned, front }
  if first_crossing(alcove.walls()) is some((i, j)) {
    fail Problem.walls_cross(posts[i].number, posts[j].number)
  }

  // Swapped marks would give the alcove's mirror image, and this is the only sign of it. So points
  // that run from right to left can't be accepted.
  if geometry.area(alcove.inner_posts().map(post => post.place)) < 0.0 { fail Problem.inside_out }
  alcove
}

fn first_crossing(walls: [Segment]) -> (Size, Size)? {
  for j, wall in walls {
    for i in 0..j {
      if straddles(wall, walls[i]) and straddles(walls[i], wall) { return (i, j) }
    }
  }

  none
}

// Whether the ends of `other` are on opposite sides of the line through `line`.
fn straddles(other: Segment, line: Segment) -> Bool {
  line.side_of(other.from) * line.side_of(other.to) < 0
}
