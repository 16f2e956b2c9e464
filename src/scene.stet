// Draws the walls, the gaps and the counter, for the plan and for the templates alike.
import markup
import ./counter { Counter, Piece }
import ./gaps { Gap }
import ./geometry { Bounds, Point, Vector, millimetres }
import ./svg { Labels, View }

// Only these pieces of the counter are drawn, and whatever lies outside `window` is cut off.
pub fn draw(counter: Counter, pieces: [Piece], gaps: [Gap], view: View, window: Bounds) -> Html {
  walls = counter.alcove.corners()
  reach = window.grown((10.0 / view.scale).to_int_clamped())  // Thick lines can spill over.
  inner_walls = counter.alcove.inner_posts().map(post => post.place)
  floor = svg.shape("floor", view.all(thinned(floor_within(walls, window), reach)))
  inner_floor = svg.shape("floor", view.all(thinned(floor_within(inner_walls, window), reach)))
  wall_line = view.all(thinned(walls, reach))
  outlines = pieces.map(piece => svg.shape("counter", view.all(thinned(piece.outline, reach))))
  fillers = gaps
    .filter(gap => not is_to_one_side(gap.shape, reach))
    .map(gap => svg.shape("filler", view.all(thinned(gap.shape, reach))))

  // The masonry is a thick line along the walls, with the floor drawn over its inner half. Walls
  // beyond the front points may end anywhere, so only the inner floor and the floor beside the
  // overhang are sure to hold every gap.
  """
    <clipPath id="window">{svg.shape("window", view.all(window.corners()))}</clipPath>
    <clipPath id="floor">{inner_floor}{overhang_floor(counter, view, window)}</clipPath>
    <g clip-path="url(#window)">
    {svg.line("masonry", wall_line)}{floor}{inner_floor}<g clip-path="url(#floor)">
    {fillers}</g>
    {svg.line("wall", wall_line)}{outlines}</g>

    """
}

fn overhang_floor(counter: Counter, view: View, window: Bounds) -> Html {
  if counter.alcove.overhang == 0 { return "" }
  floor = Bounds { ..window, front: -counter.alcove.overhang, back: 0 }
  svg.shape("floor", view.all(floor.corners()))
}

// The floor reaches from the ends of these walls to the front of the window.
fn floor_within(walls: [Point], window: Bounds) -> List<Point> {
  ends = [walls[walls.size - 1], walls[0]]
  walls + ends.map(end => Point { x: end.x, y: min(end.y, window.front) })
}

// Drops the corners that make no difference inside the window, so that each sheet of a long
// template doesn't hold all of it.
fn thinned(corners: [Point], window: Bounds) -> List<Point> {
  var kept = List<Point>()
  for i, corner in corners {
    if kept.last() is some(before)
        and corners.get(i + 1) is some(after)
        and is_to_one_side([before, corner, after], window) {
      continue
    }

    kept.push(corner)
  }

  kept
}

fn is_to_one_side(points: [Point], window: Bounds) -> Bool {
  bounds = geometry.bounds_of(points)
  bounds.right < window.left
    or bounds.left > window.right
    or bounds.back < window.front
    or bounds.front > window.back
}

// Labels a gap at its widest spot, with its number and its width.
pub fn name_gap(index: Size, gap: Gap, heading: Vector, view: View, edit labels: Labels) -> Html {
  labels.add("orange", view.at(gap.widest_at), heading, "F{index + 1}: {millimetres(gap.widest)}")
}

// Numbers the measured points, outside the walls.
pub fn name_points(counter: Counter, shown: Bounds, view: View, edit labels: Labels) -> Html {
  var parts = List<Html>()
  posts = view.all(counter.alcove.corners())
  for i, post in counter.alcove.posts {
    if not shown.has(post.place) { continue }
    parts.push(svg.circle("post", posts[i], 0.5))
    parts.push(labels.add("post", posts[i], svg.outward(posts, i), "{post.number}"))
  }

  Html.join(parts)
}

// Names a piece's corners, inside it. Those of an overhang go outside, or their labels would cross
// those of the corners just behind them.
pub fn name_corners(piece: Piece, shown: Bounds, view: View, edit labels: Labels) -> Html {
  var parts = List<Html>()
  outline = piece.outline
  ring = view.all(outline.last_items(1) + outline + outline.first_items(1))
  for i, corner in outline {
    if not shown.has(corner) { continue }
    heading = svg.outward(ring, i + 1).scale(if corner.y < 0 { 1.0 } else { -1.0 })
    parts.push(labels.add("brown", ring[i + 1], heading, corner_name(i)))
  }

  Html.join(parts)
}

pub fn corner_name(index: Size) -> Text { "c{index + 1}" }
