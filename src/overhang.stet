// The part of a counter that stands out in front of y = 0, the line through the front points.
import ./alcove { Alcove }
import ./clearance { Drift, is_clear }
import ./geometry { Point, Segment, nearest_point }
import ./survey { Clearance }

// Whether an end of the overhang at this x keeps off the walls, in place and on its way in.
pub fn end_is_clear(x: Int, alcove: Alcove, drift: Drift, clearance: Clearance) -> Bool {
  end = Segment { from: Point { x, y: 0 }, to: Point { x, y: -alcove.overhang } }
  alcove.overhang == 0 or alcove.walls().all(wall => is_clear(end, wall, drift, clearance))
}

// The overhang runs square to the front, so each spot of wall in front of y = 0 is in the way of
// whatever is up to the overhang behind it. These are made-up walls that stand for that: if an
// outline slides past them and the real ones, then so does its overhang.
pub fn shadows(alcove: Alcove) -> List<Segment> {
  // A wall's shadow reaches furthest from one of its ends, or from where it crosses the front edge.
  spots = alcove.corners() + alcove.walls().filter_map(wall => crossing(wall, -alcove.overhang))
  spots.filter(spot => spot.y < 0).map(spot => Segment {
    from: spot,
    to: Point { x: spot.x, y: min(spot.y + alcove.overhang, 0) },
  })
}

fn crossing(wall: Segment, y: Int) -> Point? {
  if (wall.from.y < y) == (wall.to.y < y) { return none }
  share = F64(y - wall.from.y) / F64(wall.to.y - wall.from.y)
  nearest_point(wall.from.vector().mix(wall.to.vector(), share))
}
