// The part of a counter that stands out in front of y = 0, the line through the front points.
import ./alcove { Alcove }
import ./clearance { Drift, is_clear }
import ./geometry { Length, Point, Segment }
import ./survey { Clearance }

// The front edge is exactly this far in front of y = 0, and no other corner is in front of that
// line. Both ends cross it square.
pub spec fn stands_out(outline: [Point], overhang: Int) -> Bool {
  outline is [left, behind_left, ..]
    and outline is [.., behind_right, right]
    and left.y == -overhang
    and right.y == -overhang
    and (overhang == 0 or (behind_left.x == left.x and behind_right.x == right.x))
    and every i in 1..outline.size - 1 { outline[i].y >= 0 }
}

// Runs both ends of an outline on from y = 0 to the new front edge.
pub fn run_on(outline: [Point], overhang: Length) -> List<Point> {
  require outline.size >= 3, outline.all(corner => corner.y >= 0)
  require outline[0].y == 0, outline[outline.size - 1].y == 0
  claim stands_out(result, overhang)
  claim if overhang == 0 { result == outline }

  // It gets no wider.
  claim every corner in result {
    any before in outline { before.x == corner.x }
  }

  if overhang == 0 { return outline }
  last = outline.size - 1
  (left, right) = (outline[0].x, outline[last].x)

  // An end that's already square just gets longer.
  from = if outline[1].x == left { 1 } else { 0 }
  to = if outline[last - 1].x == right { last - 1 } else { last }
  var longer: List<Point> = [Point { x: left, y: -overhang }]
  longer.extend(outline[from..=to])
  longer.push(Point { x: right, y: -overhang })
  longer
}

// Whether an end of the overhang at this x keeps off the walls, in place and on its way in.
pub fn end_is_clear(x: Int, alcove: Alcove, drift: Drift, clearance: Clearance) -> Bool {
  end = Segment { from: Point { x, y: 0 }, to: Point { x, y: -alcove.overhang } }
  alcove.overhang == 0 or alcove.walls().all(wall => is_clear(end, wall, drift, clearance))
}

// The overhang runs square to the front, so each spot of wall in front of y = 0 is in the way of
// whatever is up to the overhang behind it. These are made-up walls that stand for that: if an
// outline slides past them and the real ones, then so does its overhang.
pub fn shadows(alcove: Alcove) -> List<Segment> {
  // A wall's shadow reaches furthest from one of its ends, or from where it crosses the front edge.
  crossings = alcove.walls().filter_map(wall => wall.crossing(point => point.y, -alcove.overhang))
  spots = alcove.corners() + crossings
  spots.filter(spot => spot.y < 0).map(spot => Segment {
    from: spot,
    to: Point { x: spot.x, y: min(spot.y + alcove.overhang, 0) },
  })
}
