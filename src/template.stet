// Draws one full-size sheet of the edge template.
import markup
import vectors { vec2 }
import ./counter { Counter, Piece }
import ./gaps { Gap }
import ./geometry { Bounds, Point, Segment, Vector }
import ./scene
import ./sheets { Page, Sheet, border, header }
import ./svg { Labels, View }

// A page is in millimetres, and a plan in tenths of one.
const full_size = 0.1
const grid_step = 500

// Nothing is named so near the sheet's side that its label would be cut off.
const label_margin = 150

pub fn draw(job_name: Str, counter: Counter, gaps: [Gap], pages: [Page], index: Size) -> Text {
  require index < pages.size, pages[index].piece < counter.pieces.size

  // The page is the size of the sheet, and has its piece and the gaps, in the sheet's window.
  claim svg.page returned result
  claim before svg.page(size, _, body) {
    is_in_millimetres(size.x, pages[index].sheet.width)
      and is_in_millimetres(size.y, pages[index].sheet.height)
      and any scene.draw(_, _, _, _, _) returned drawn { body.has(drawn) }
  }

  claim before scene.draw(drawn, pieces, fillers, view, window) {
    drawn == counter
      and pieces == [counter.pieces[pages[index].piece]]
      and fillers == gaps
      and window == pages[index].sheet.window
      and identical(view, view_of(window))
  }

  sheet = pages[index].sheet
  piece = counter.pieces[pages[index].piece]
  size = vec2(on_paper(sheet.width), on_paper(sheet.height))
  view = view_of(sheet.window)

  // The numbers come first, since a long name runs off the paper.
  which = counter.piece_number(pages[index].piece).map(number => ", piece {number}") else ""
  title = "Sheet {index + 1} of {pages.size}{which}: {job_name}"
  key = "Cut on the black line. Grey is wall, and orange is filler. Overlap the joins and the grid."
  var labels = Labels.new()
  body = [
    page_setup(sheet),
    svg.text("name", vec2(10.0, 14.0), title),
    svg.text("note", vec2(10.0, 19.5), key),
    scene.draw(counter, [piece], gaps, view, sheet.window),
    grid(sheet.window, piece.outline[0], view),
    joins(pages, index, piece, view, edit labels),
    names(counter, piece, gaps, sheet.window.grown(-label_margin), view, edit labels),
    ruler(vec2(10.0, size.y - 12.0)),
  ]

  svg.page(size, title, body)
}

spec fn is_in_millimetres(length: F64, tenths: Int) -> Bool {
  tenths.abs() > 100_000_000 or (length - F64(tenths) / 10.0).abs() <= 1e-6
}

fn on_paper(tenths: Int) -> F64 {
  claim is_in_millimetres(result, tenths)

  F64(tenths) * full_size
}

fn view_of(window: Bounds) -> View {
  (left, top) = (border - window.left, border + header + window.back)
  View { origin: vec2(on_paper(left), on_paper(top)), scale: full_size }
}

// Each point is drawn at its true distance from the window's left and back sides, which are just
// inside the border and the header. So the drawing is full size, and isn't mirrored.
pub proof fn is_full_size(window: Bounds, point: Point) {
  require window.has(point), window.width() <= 10_000, window.depth() <= 10_000
  claim is_in_millimetres(view_of(window).at(point).x, border + point.x - window.left)
  claim is_in_millimetres(view_of(window).at(point).y, border + header + window.back - point.y)
}

// Without this, a browser prints on its default paper and shrinks the sheet to fit.
fn page_setup(sheet: Sheet) -> Html {
  match (sheet.paper, sheet.width > sheet.height) {
    (:a4, false) => "<style>@page \{ size: 210mm 297mm }</style>"
    (:a4, true) => "<style>@page \{ size: 297mm 210mm }</style>"
    (:a3, false) => "<style>@page \{ size: 297mm 420mm }</style>"
    (:a3, true) => "<style>@page \{ size: 420mm 297mm }</style>"
    (:a1, false) => "<style>@page \{ size: 594mm 841mm }</style>"
    (:a1, true) => "<style>@page \{ size: 841mm 594mm }</style>"
    (:letter, false) => "<style>@page \{ size: 215.9mm 279.4mm }</style>"
    (:letter, true) => "<style>@page \{ size: 279.4mm 215.9mm }</style>"
  }
}

// The grid is measured from the piece's front left corner, as its corners on the plan are. So a
// sheet can be set out on the slab by itself, and small errors in joining sheets don't add up.
fn grid(window: Bounds, origin: Point, view: View) -> Html {
  var parts: List<Html> = [svg.shape("grid", view.all(window.corners()))]
  for x in grid_lines(window.left - origin.x, window.right - origin.x) {
    ends = view.all([window.front, window.back].map(y => Point { x: origin.x + x, y }))
    parts.push(svg.line("grid", ends))
    parts.push(svg.text("label small", ends[0] + vec2(0.0, 2.2), "x {x / 10}"))
  }

  for y in grid_lines(window.front - origin.y, window.back - origin.y) {
    ends = view.all([window.left, window.right].map(x => Point { x, y: origin.y + y }))
    parts.push(svg.line("grid", ends))
    parts.push(svg.text("small", ends[0] + vec2(0.8, -0.8), "y {y / 10}"))
  }

  Html.join(parts)
}

fn grid_lines(low: Int, high: Int) -> List<Int> {
  first = low.ceil_div(grid_step)
  List.filled_by(high.floor_div(grid_step) - first + 1, i => (first + i) * grid_step)
}

fn joins(pages: [Page], index: Size, piece: Piece, view: View, edit labels: Labels) -> Html {
  var ends = List<(Point, Int)>(), parts = List<Html>()
  page = pages[index]
  if pages.get(index - 1)?.piece == page.piece { ends.push((page.sheet.start, index)) }
  if pages.get(index + 1)?.piece == page.piece { ends.push((page.sheet.end, index + 2)) }
  for (point, neighbour) in ends {
    at = view.at(point)
    parts.push(svg.circle("join", at, 2.5))
    parts.push(svg.cross("join", at, 4.0))
    parts.push(labels.add("blue", at, inward(point, piece.edges()), "join to {neighbour}"))
  }

  Html.join(parts)
}

// On a page, the direction into a shape across the nearest of its edges.
fn inward(point: Point, edges: [Segment]) -> Vector {
  edge = edges.min_by(edge => edge.distance_to(point.vector())) else panic("a shape has edges")
  along = (edge.to.vector() - edge.from.vector()).normalize_or_zero()
  vec2(along.y, along.x)
}

fn names(
  counter: Counter,
  piece: Piece,
  gaps: [Gap],
  shown: Bounds,
  view: View,
  edit labels: Labels,
) -> Html {
  var parts = List<Html>()
  for i, gap in gaps {
    if not shown.has(gap.widest_at) { continue }
    outward = inward(gap.widest_at, counter.edges()).scale(-1.0)
    parts.push(scene.name_gap(i, gap, outward, view, edit labels))
  }

  parts.push(scene.name_points(counter, shown, view, edit labels))
  parts.push(scene.name_corners(piece, shown, view, edit labels))
  Html.join(parts)
}

fn ruler(start: Vector) -> Html {
  var parts: List<Html> = [svg.line("ruler", [start, start + vec2(100.0, 0.0)])]
  for tick in 0..=10 {
    foot = start + vec2(10.0 * F64(tick), 0.0)
    parts.push(svg.line("tick", [foot, foot - vec2(0.0, if tick % 5 == 0 { 3.0 } else { 1.5 })]))
  }

  parts.push(
    svg.text("note", start + vec2(103.0, 0.0), "Print at 100%. This is 100 mm, and a square is 50.")
  )
  Html.join(parts)
}
