// Shapes the filler for a gap, which the drawings show in orange.
import ./counter { Counter }
import ./geometry { Point, nearest_point }
import ./samples { Sample }
import ./spots

// A gap whose wall runs out to y = 0 ends at the last spot behind that line, which is less than
// this far behind it.
const open_depth = spots.spacing

// While the same part of the counter stays in sight, the width changes by no more than the spot
// has moved. So a greater jump means that a wall has come in the way.
const greatest_smooth_change = spots.spacing

// The shape runs along the wall from `from` up to `to`, and back along the counter.
pub fn shape_for(samples: [Sample], from: Size, to: Size, counter: Counter) -> List<Point> {
  // The space round such a corner is too far from the counter too, so it's drawn with the gap.
  start = if is_round_corner(samples[from], samples.get(from - 1)) { from - 1 } else { from }
  end = if is_round_corner(samples[to - 1], samples.get(to)) { to + 1 } else { to }
  along_wall(samples[start..end]) + back_along_counter(samples[start], samples[end - 1], counter)
}

fn is_open_to_front(end: Sample) -> Bool { end.spot.at.y < open_depth }

// Whether a wall hides, from this end of a gap, the part of the counter that its neighbour sees.
fn is_round_corner(end: Sample, neighbour: Sample?) -> Bool {
  not is_open_to_front(end)
    and neighbour is some(other)
    and (end.nearest.is_hidden or F64(end.width - other.width) > greatest_smooth_change)
}

// The two ends of the run, and each corner of the walls between them.
fn along_wall(run: [Sample]) -> List<Point> {
  var corners = List<Point>()
  for i, sample in run {
    if i == 0 or sample.spot.ends_wall or i == run.size - 1 {
      corners.push(nearest_point(sample.spot.at))
    }
  }

  corners
}

fn back_along_counter(first: Sample, last: Sample, counter: Counter) -> List<Point> {
  (first_edge, start) = across_from(first, counter)
  (last_edge, end) = across_from(last, counter)
  var corners: List<Point> = [end]
  for corner in reverse first_edge + 1..last_edge + 1 { corners.push(counter.outline[corner]) }
  corners.push(start)
  corners
}

// Where one end of a gap meets the counter, and on which edge. A gap that's open to the front is
// closed straight across to the counter's end, at y = 0 or further out, though some other part of
// the counter may be nearer.
fn across_from(end: Sample, counter: Counter) -> (Size, Point) {
  if not is_open_to_front(end) { return (end.nearest.edge, nearest_point(end.nearest.at)) }
  (outline, y) = (counter.outline, min(nearest_point(end.spot.at).y, 0))
  if end.spot.at.x < F64(outline[0].x) {
    (0, Point { x: outline[0].x, y })
  } else {
    (outline.size - 2, Point { x: outline[outline.size - 1].x, y })
  }
}
