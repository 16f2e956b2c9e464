// Divides the edge that has to be cut among sheets of paper.
import ./clearance { between }
import ./counter { Piece }
import ./geometry { Bounds, Coordinate, Point, Segment }

// The sides are in tenths of a millimetre.
pub table Paper | long: Int | short: Int {
  a4            | 2970      | 2100
  a3            | 4200      | 2970
  a1            | 8410      | 5940
  letter        | 2794      | 2159
}

// Most printers can't reach the border. The title goes above the picture, and a ruler below it.
pub const border = 100
pub const header = 120
const footer = 120

// A sheet shows this much beyond its own stretch, so that it overlaps its neighbours.
pub const overlap = 200

pub data Sheet {
  paper: Paper,
  width: Int,
  height: Int,
  window: Bounds,  // the part of the plan that it shows
  // Its stretch of the edge is between these joins. Each sheet starts where the last one ended.
  start: Point,
  end: Point,
}

// An edge is divided into this many steps, which are far finer than a tenth.
const whole = 100_000_000

type Share = Int where 0 <= it <= whole

// A place on the outline, which is `share / whole` of the way along one of its edges.
data Progress { edge: Size, share: Share }

Progress is Ordered

spec fn Progress.is_past(self, edge: Int, share: Int) -> Bool {
  edge < @edge or (edge == @edge and share < @share)
}

// That spot on the edge is inside the bounds, with this much to spare on every side.
spec fn holds(bounds: Bounds, spare: Int, edge: Segment, share: Int) -> Bool {
  (bounds.left + spare) * whole
      <= between(edge.from.x, edge.to.x, share, whole)
      <= (bounds.right - spare) * whole
    and (bounds.front + spare) * whole
      <= between(edge.from.y, edge.to.y, share, whole)
      <= (bounds.back - spare) * whole
}

// The sheet is of this paper, and at full size its window fits between the title and the ruler.
pub spec fn Sheet.fits_on(self, paper: Paper) -> Bool {
  @paper == paper
    and min(@width, @height) == paper.short
    and max(@width, @height) == paper.long
    and @window.right - @window.left + 2 * border == @width
    and @window.back - @window.front + 2 * border + header + footer == @height
}

pub spec fn are_joined(edges: [Segment]) -> Bool {
  every i in 1..edges.size { edges[i].from == edges[i - 1].to }
}

// A sheet, and the index of the piece that it's for.
pub data Page { piece: Size, sheet: Sheet }

// Each piece has sheets of its own, and they run straight on from the leftmost piece's.
pub fn pages_for(pieces: [Piece], paper: Paper) -> List<Page> {
  claim every page in result { page.piece < pieces.size and page.sheet.fits_on(paper) }
  claim every index, piece in pieces { is_shown(piece, index, result) }

  var pages = List<Page>()
  for index, piece in pieces {
    invariant every done in 0..index { is_shown(pieces[done], done, pages) }

    pages.append(lay_out(piece.edges(), paper).map(sheet => Page { piece: index, sheet }))
  }

  pages
}

// Every spot from one front corner round to the other is 19 mm inside one of the piece's own
// sheets.
spec fn is_shown(piece: Piece, index: Int, pages: [Page]) -> Bool {
  every i in 1..piece.outline.size, share in 0..=whole {
    edge = Segment { from: piece.outline[i - 1], to: piece.outline[i] }
    any page in pages {
      page.piece == index and holds(page.sheet.window, 190, edge, share)
    }
  }
}

fn lay_out(edges: [Segment], paper: Paper) -> List<Sheet> {
  proved require are_joined(edges)
  claim every sheet in result { sheet.fits_on(paper) }

  // Every spot on every edge is on a sheet, and at least 19 mm inside its window.
  claim every i in 0..edges.size, share in 0..=whole {
    any sheet in result { holds(sheet.window, 190, edges[i], share) }
  }

  var sheets = List<Sheet>(), done = Progress { edge: 0, share: 0 }
  while done.edge < edges.size {
    invariant every i in 0..edges.size, share in 0..=whole {
      if done.is_past(i, share) {
        any sheet in sheets { holds(sheet.window, 190, edges[i], share) }
      }
    }

    upright = fill_sheet(edges, done, paper, is_upright: true)
    sideways = fill_sheet(edges, done, paper, is_upright: false)
    (sheet, reached) = if upright.1 > sideways.1 { upright } else { sideways }
    sheets.push(sheet)
    done = reached
  }

  sheets
}

// Follows the edges from `start` for as far as they fit on one sheet.
fn fill_sheet(
  edges: [Segment],
  start: Progress,
  paper: Paper,
  is_upright: Bool,
) -> (Sheet, Progress) {
  proved require are_joined(edges), start.edge < edges.size
  claim result.0.fits_on(paper)
  claim every i in 0..edges.size, share in 0..=whole {
    if result.1.is_past(i, share) and not start.is_past(i, share) {
      holds(result.0.window, 190, edges[i], share)
    }
  }

  (width, height) = if is_upright { (paper.short, paper.long) } else { (paper.long, paper.short) }
  (across, up) = (width - 2 * border, height - 2 * border - header - footer)
  (used, end, reached) = follow(edges, start, across - 2 * overlap, up - 2 * overlap)
  middle = used.middle()
  (left, front) = (middle.x - across / 2, middle.y - up / 2)
  window = Bounds { left, right: left + across, front, back: front + up }
  (
    Sheet { paper, width, height, window, start: place(edges[start.edge], start.share), end },
    reached,
  )
}

// Goes on for as long as the stretch is no wider than `across` and no deeper than `up`. Returns its
// bounds, and where it ends.
fn follow(edges: [Segment], start: Progress, across: Size, up: Size) -> (Bounds, Point, Progress) {
  proved require are_joined(edges), start.edge < edges.size
  claim result.0.right - result.0.left <= across and result.0.back - result.0.front <= up
  claim every i in 0..edges.size, share in 0..=whole {
    if result.2.is_past(i, share) and not start.is_past(i, share) {
      holds(result.0, -1, edges[i], share)
    }
  }

  var end = place(edges[start.edge], start.share)
  var used = Bounds { left: end.x, right: end.x, front: end.y, back: end.y }
  for i in start.edge..edges.size {
    // `used` is small enough, and holds the stretch so far, give or take a tenth of rounding.
    invariant used.has(end) and used.right - used.left <= across and used.back - used.front <= up
    invariant every j in 0..i, share in 0..=whole {
      start.is_past(j, share) or holds(used, -1, edges[j], share)
    }

    invariant i == edges.size
      or end == place(edges[i], if i == start.edge { start.share } else { 0 })

    (edge, from) = (edges[i], if i == start.edge { start.share } else { 0 })
    to = min(
      share_within(edge.from.x, edge.to.x, from, used.left, used.right, across),
      share_within(edge.from.y, edge.to.y, from, used.front, used.back, up),
    )
    end = place(edge, to)
    used = used.including(end)
    prove every share in from..=to { holds(used, -1, edge, share) } by {
      lies_between(edge.from.x, edge.to.x, from, share, to)
      lies_between(edge.from.y, edge.to.y, from, share, to)
    }

    if to < whole { return (used, end, Progress { edge: i, share: to }) }
  }

  (used, end, Progress { edge: edges.size, share: 0 })
}

// How much of the way from `from` to `to` can join the range `low` to `high`, and leave it no
// longer than `room`. The place at `done` is in that range already.
fn share_within(
  from: Coordinate,
  to: Coordinate,
  done: Share,
  low: Int,
  high: Int,
  room: Size,
) -> Share {
  proved require low <= along(from, to, done) <= high, high - low <= room
  claim result >= done
  claim every share in done..=result { high - room <= along(from, to, share) <= low + room }

  stop = to.clamp(high - room, low + room)
  proof lies_between(from, to, 0, done, whole)
  most = if stop == to { whole } else { max((stop - from).abs() * whole / (to - from).abs(), done) }
  prove high - room <= along(from, to, most) <= low + room

  prove every share in done..=most { high - room <= along(from, to, share) <= low + room } by {
    lies_between(from, to, done, share, most)
  }

  most
}

fn place(edge: Segment, share: Share) -> Point {
  Point { x: along(edge.from.x, edge.to.x, share), y: along(edge.from.y, edge.to.y, share) }
}

fn along(from: Coordinate, to: Coordinate, share: Share) -> Int {
  (from * (whole - share) + to * share + whole / 2).floor_div(whole)
}

proof fn lies_between(from: Int, to: Int, first: Int, middle: Int, last: Int) {
  require first <= middle <= last
  claim if from <= to {
    between(from, to, first, whole)
      <= between(from, to, middle, whole)
      <= between(from, to, last, whole)
  } else {
    between(from, to, last, whole)
      <= between(from, to, middle, whole)
      <= between(from, to, first, whole)
  }
}
