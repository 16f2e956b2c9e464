// Draws the walls, the gaps and the counter, for the plan and for the templates alike.
import markup
import ./counter { Counter }
import ./gaps { Gap }
import ./geometry { Bounds, Point }
import ./svg { View }

// Whatever lies outside `window` is cut off.
pub fn draw(counter: Counter, gaps: [Gap], view: View, window: Bounds) -> Html {
  walls = counter.alcove.corners()
  (first, last) = (walls[0], walls[walls.size - 1])

  // The room reaches from the ends of the walls to the front of the window.
  open_floor = [last, first].map(end => Point { x: end.x, y: min(end.y, window.front) })
  floor = view.all(walls + open_floor)
  wall_line = view.all(walls)
  fillers = gaps.map(gap => svg.shape("filler", view.all(gap.shape)))

  // The masonry is a thick line along the walls, with the floor drawn over its inner half.
  """
    <clipPath id="window">{svg.shape("window", view.all(window.corners()))}</clipPath>
    <clipPath id="floor">{svg.shape("floor", floor)}</clipPath>
    <g clip-path="url(#window)">
    {svg.line("masonry", wall_line)}{svg.shape("floor", floor)}<g clip-path="url(#floor)">
    {fillers}</g>
    {svg.line("wall", wall_line)}{svg.shape("counter", view.all(counter.outline))}</g>

    """
}

pub fn corner_name(index: Size) -> Text { "c{index + 1}" }
