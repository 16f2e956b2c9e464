// Picks the spots along the walls from which to measure to the counter.
import ./alcove { Alcove }
import ./counter { Counter }
import ./geometry { Segment, Stretch, Vector }

// The spots along a wall are at most a millimetre apart.
pub const spacing = 10.0

pub type Spot {
  pub readonly wall: Size,  // an index into the alcove's walls
  pub readonly at: Vector,
  pub readonly ends_wall: Bool,  // whether it's the wall's last point, where the next wall starts
  // Whether there's any counter beside it. If there isn't, there's nothing to fill.
  pub readonly is_by_counter: Bool,
}
  claim if @at.y >= 0.0 { @is_by_counter }

// Whether no wall was left out between the two, as it can be beyond the front points.
pub fn Spot.follows(self, before: Spot) -> Bool {
  @wall == before.wall or (before.ends_wall and @at == before.at)
}

pub spec fn is_inner(wall: Int, alcove: Alcove) -> Bool {
  alcove.front.left <= wall < alcove.front.right
}

// Walks the whole of a wall that's between the front points, and any other only where it's beside
// the overhang.
pub fn spots_along(index: Size, wall: Segment, counter: Counter) -> List<Spot> {
  claim result.size > 0 or not is_inner(index, counter.alcove)
  claim every spot in result { spot.wall == index }

  (front, by_overhang) = (counter.alcove.front, beside_overhang(wall, counter))
  walked = if front.left <= index < front.right { Stretch {} } else { by_overhang else return [] }
  (start, end) = (wall.from.vector(), wall.to.vector())
  steps = ((end - start).length() / spacing).to_int_clamped() + 1
  var shares = List.filled_by(steps + 1, i => F64(i) / F64(steps))
  shares.retain(share => walked.has(share))

  // A gap beside the overhang runs exactly as far as the overhang does.
  if by_overhang is some(stretch) {
    shares.extend([stretch.from, stretch.to])
    shares.sort()
  }

  shares.map(share => {
    at = start.mix(end, share)
    is_by_counter = at.y >= 0.0 or (by_overhang is some(stretch) and stretch.has(share))
    Spot { wall: index, at, ends_wall: share == 1.0, is_by_counter }
  })
}

// The part of a wall that's between y = 0 and the front edge. Returns none if that has no length,
// or faces the room more than it faces the counter's end.
fn beside_overhang(wall: Segment, counter: Counter) -> Stretch? {
  overhang = counter.alcove.overhang
  if overhang == 0 { return none }
  in_front = try Stretch {}.clipped(F64(-wall.from.y), F64(-wall.to.y))
  stretch = try in_front.clipped(F64(wall.from.y + overhang), F64(wall.to.y + overhang))

  // A wall faces to the right of the way that it runs.
  middle = wall.from.vector().mix(wall.to.vector(), (stretch.from + stretch.to) / 2.0)
  (to_right, to_room) = (wall.to.y - wall.from.y, wall.to.x - wall.from.x)
  to_end = if middle.x < F64(counter.outline[0].x) { to_right } else { -to_right }
  if to_room > to_end { none } else { stretch }
}
