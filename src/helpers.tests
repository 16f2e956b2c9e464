import ./alcove { Alcove, Post }
import ./geometry { Point }
import ./survey { Front }

// Turns millimetres into points.
pub fn points(places: [(Int, Int)]) -> List<Point> {
  places.map(((x, y)) => Point { x: 10 * x, y: 10 * y })
}

// An alcove whose points are numbered from 1, and which opens between the first and the last.
pub fn alcove_of(corners: [Point]) -> Alcove {
  Alcove {
    posts: List.filled_by(corners.size, i => Post { number: i + 1, place: corners[i] }),
    front: Front { left: 0, right: corners.size - 1 },
  }
}
