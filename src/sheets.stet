// Divides the edge that has to be cut among sheets of paper.
import ./geometry { Bounds, Point, Segment, bounds_of, nearest_point }

// The sides are in tenths of a millimetre.
pub table Paper | long: Int | short: Int {
  a4            | 2970      | 2100
  a3            | 4200      | 2970
  a1            | 8410      | 5940
  letter        | 2794      | 2159
}

// Most printers can't reach the border. The title goes above the picture, and a ruler below it.
pub const border = 100
pub const header = 120
const footer = 120

// A sheet shows this much beyond its own stretch, so that it overlaps its neighbours.
pub const overlap = 200

pub data Sheet {
  paper: Paper,
  width: Int,
  height: Int,
  window: Bounds,  // the part of the plan that it shows
  // Its stretch of the edge is between these joins. Each sheet starts where the last one ended.
  start: Point,
  end: Point,
}

// A place on the outline, which is `share` of the way along one of its edges.
data Progress { edge: Size, share: F64 }

Progress is Ordered

pub fn lay_out(edges: [Segment], paper: Paper) -> List<Sheet> {
  var sheets = List<Sheet>(), done = Progress { edge: 0, share: 0.0 }
  while done.edge < edges.size {
    upright = fill_sheet(edges, done, paper, is_upright: true)
    sideways = fill_sheet(edges, done, paper, is_upright: false)
    (sheet, reached) = if upright.1 > sideways.1 { upright } else { sideways }
    sheets.push(sheet)
    done = reached
  }

  sheets
}

// Follows the edges from `start` for as far as they fit on one sheet.
fn fill_sheet(
  edges: [Segment],
  start: Progress,
  paper: Paper,
  is_upright: Bool,
) -> (Sheet, Progress) {
  (width, height) = if is_upright { (paper.short, paper.long) } else { (paper.long, paper.short) }
  (across, up) = (width - 2 * border, height - 2 * border - header - footer)
  var stretch: List<Point> = [place(edges, start)]
  var reached = Progress { edge: edges.size, share: 0.0 }
  for i in start.edge..edges.size {
    (edge, used) = (edges[i], bounds_of(stretch))
    share = min(
      share_within(edge.from.x, edge.to.x, used.left, used.right, across - 2 * overlap),
      share_within(edge.from.y, edge.to.y, used.front, used.back, up - 2 * overlap),
    )
    stretch.push(place(edges, Progress { edge: i, share }))
    if share < 1.0 {
      reached = Progress { edge: i, share }
      break
    }
  }

  middle = bounds_of(stretch).middle()
  (left, front) = (middle.x - across / 2, middle.y - up / 2)
  window = Bounds { left, right: left + across, front, back: front + up }
  (
    Sheet { paper, width, height, window, start: stretch[0], end: stretch[stretch.size - 1] },
    reached,
  )
}

// How much of the way from `from` to `to` can join the range `low` to `high`, and leave it no
// longer than `room`.
fn share_within(from: Int, to: Int, low: Int, high: Int, room: Int) -> F64 {
  stop = to.clamp(high - room, low + room)
  if stop == to { 1.0 } else { F64(stop - from) / F64(to - from) }
}

fn place(edges: [Segment], progress: Progress) -> Point {
  edge = edges[progress.edge]
  nearest_point(edge.from.vector().mix(edge.to.vector(), progress.share))
}
