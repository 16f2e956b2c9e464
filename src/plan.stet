// The dimensioned plan, on an A3 page that grows downward if its tables are long.
import markup
import vectors { vec2 }
import ./clearance { metre }
import ./counter { Counter, Piece }
import ./gaps { Gap }
import ./geometry { Bounds, Point, Vector, bounds_of, distance, millimetres }
import ./scene
import ./svg { Labels, View }

const page_width = 420.0
const tables_top = 222.0

// A note of up to this many characters ends before the corner table, even in a wide font.
const note_room = 90

pub fn draw(job_name: Str, counter: Counter, gaps: [Gap], notes: [Text]) -> Text {
  bounds = bounds_of(counter.alcove.corners() + counter.outline)
  view = View.fitting(bounds, vec2(32.0, 46.0), vec2(344.0, 132.0))
  title = "{job_name}: plan"

  // Long numbers can make a note too wide, and then the corner table goes below the notes.
  skipped = if notes.any(note => note.char_count() > note_room) { notes.size + 1 } else { 0 }
  (tables, table_end) = corner_tables(counter, skipped)
  var labels = Labels.new()
  body = [
    svg.text("title", vec2(15.0, 17.0), title),
    svg.text("note", vec2(15.0, 24.0), "Seen from above. Lengths are in mm. Not full size."),
    scene.draw(
      counter,
      counter.pieces,
      gaps,
      view,
      bounds.grown((6.0 / view.scale).to_int_clamped()),
    ),
    overall_dimensions(counter, view, view.at(bounds.corners()[3])),
    slide_arrows(counter, view, edit labels),
    edge_lengths(counter.pieces, view, edit labels),
    names(counter, gaps, bounds, view, edit labels),
    svg.paragraph("note", vec2(15.0, tables_top), notes),
    tables,
  ]

  lines = max(notes.size, table_end)
  height = max(297.0, tables_top + svg.line_height * F64(lines) + 10.0)
  svg.page(vec2(page_width, height), title, body)
}

// These go outside the walls, whose front right limit is `clear_of`.
fn overall_dimensions(counter: Counter, view: View, clear_of: Vector) -> Html {
  outline = counter.outline
  (left, right) = (outline[0], outline[outline.size - 1])
  bounds = bounds_of(outline)
  leftmost = outline.first_where(corner => corner.x == bounds.left) else panic("it's a bound")
  rightmost = outline.last_where(corner => corner.x == bounds.right) else panic("it's a bound")
  deepest = outline.last_where(corner => corner.y == bounds.back) else panic("it's a bound")

  var parts: List<Html> = [across(left, right, clear_of.y + 15.0, "along the front", view)]
  if bounds.width() != right.x - left.x {
    parts.push(across(leftmost, rightmost, clear_of.y + 25.0, "overall", view))
  }

  (low, high) = (view.at(right), view.at(deepest))
  x = clear_of.x + 24.0
  parts.push(
    dimension(low, high, vec2(x, low.y), vec2(x, high.y), "{millimetres(bounds.depth())} overall")
  )

  // An overhang is often too short for its words, so they go below it.
  if counter.alcove.overhang > 0 {
    start = view.at(Point { x: right.x, y: 0 })
    (foot, head) = (vec2(x - 10.0, low.y), vec2(x - 10.0, start.y))
    words = "{millimetres(counter.alcove.overhang)} overhang"
    parts.push(dimension(low, start, foot, head, ""))
    parts.push(svg.text("label blue", foot + vec2(4.0, 5.0), words))
  }

  Html.join(parts)
}

fn across(left: Point, right: Point, y: F64, name: Str, view: View) -> Html {
  (from, to) = (view.at(left), view.at(right))
  dimension(from, to, vec2(from.x, y), vec2(to.x, y), "{millimetres(right.x - left.x)} {name}")
}

// A dimension line from `start` to `end`, for the distance between `from` and `to`.
fn dimension(from: Vector, to: Vector, start: Vector, end: Vector, words: Str) -> Html {
  tick = vec2(1.2, -1.2)
  above = (start - end).perpendicular().normalize_or_zero().scale(2.6)
  Html.join([
    svg.line("leader", [from, start]),
    svg.line("leader", [to, end]),
    svg.line("dimension", [start, end]),
    svg.line("dimension", [start - tick, start + tick]),
    svg.line("dimension", [end - tick, end + tick]),
    svg.text_along("label blue", start.mix(end, 0.5) + above, end - start, words),
  ])
}

fn slide_arrows(counter: Counter, view: View, edit labels: Labels) -> Html {
  var parts = List<Html>()
  for index, piece in counter.pieces {
    outline = view.all(piece.outline)
    middle = outline[0].mix(outline[outline.size - 1], 0.5)
    way = vec2(F64(piece.drift), -F64(metre)).normalize_or_zero()
    (tail, tip) = (middle + way.scale(-7.0), middle + way.scale(22.0))
    barb = way.perpendicular().scale(1.8)
    head = [tip + way, tip - way.scale(4.0) + barb, tip - way.scale(4.0) - barb]
    label = match counter.piece_number(index) {
      some(number) => arrow_label("Piece {number}", tip + way.scale(5.0), way, edit labels)
      none => arrow_label("slides in", middle.mix(tip, 0.5) + vec2(14.0, 0.0), way, edit labels)
    }

    parts.append([svg.line("mark", [tail, tip]), svg.shape("blue", head), label])
  }

  Html.join(parts)
}

// This label is never left out. Where pieces are narrow, it moves along its arrow until it's clear.
fn arrow_label(words: Str, start: Vector, way: Vector, edit labels: Labels) -> Html {
  var at = start
  while not labels.reserve(at, svg.size_of(words)) { at += way }
  svg.text("label blue", at, words)
}

// Writes each edge's length beside it, where there's room. The corner table has them all.
fn edge_lengths(pieces: [Piece], view: View, edit labels: Labels) -> Html {
  var parts = List<Html>()
  for edge in pieces.flat_map(piece => piece.edges()) {
    (from, to) = (view.at(edge.from), view.at(edge.to))
    words = millimetres(distance(edge.from, edge.to))
    size = svg.size_of(words)
    way = (to - from).normalize_or_zero()
    at = from.mix(to, 0.5) + way.perpendicular().scale(3.2)
    room = way.abs().scale(size.x) + way.perpendicular().abs().scale(size.y)
    if (to - from).length() > size.x + 2.0 and labels.reserve(at, room) {
      parts.push(svg.text_along("label blue", at, way, words))
    }
  }

  Html.join(parts)
}

fn names(counter: Counter, gaps: [Gap], shown: Bounds, view: View, edit labels: Labels) -> Html {
  var parts = List<Html>()
  middle = view.at(bounds_of(counter.outline).middle())
  for i, gap in gaps {
    outward = (view.at(gap.widest_at) - middle).normalize() else vec2(0.0, -1.0)
    parts.push(scene.name_gap(i, gap, outward, view, edit labels))
  }

  parts.push(scene.name_points(counter, shown, view, edit labels))
  for piece in counter.pieces {
    parts.push(scene.name_corners(piece, shown, view, edit labels))
  }

  Html.join(parts)
}

// The corner table is split into this many side by side.
const table_count = 3

fn table_rows(outline: [Point]) -> Int { max(outline.size.ceil_div(table_count), 10) }

// Each piece's table goes below the last one's. Also returns the line at which they end.
fn corner_tables(counter: Counter, first_line: Int) -> (Html, Int) {
  var tables = List<Html>(), line = first_line, end = first_line
  for index in counter.order {
    outline = counter.pieces[index].outline
    name = counter.piece_number(index).map(number => "piece {number}") else "the counter"
    tables.push(corner_table(name, outline, tables_top + svg.line_height * F64(line)))
    end = line + table_rows(outline) + 2
    line += min(outline.size, table_rows(outline)) + 3
  }

  (Html.join(tables), end)
}

fn corner_table(name: Str, outline: [Point], top: F64) -> Html {
  left = 190.0
  intro = "Corners of {name}: x runs along the front edge from c1, and y is square to it."
  var parts: List<Html> = [svg.text("note", vec2(left, top), intro)]
  rows = table_rows(outline)
  for i, corner in outline {
    at = vec2(left + 74.0 * F64(i / rows), top + svg.line_height * F64(2 + i % rows))
    if i % rows == 0 {
      parts.push(table_line("heading", at - vec2(0.0, svg.line_height), [
        "corner", "x", "y", "to next",
      ]))
    }

    cells = [
      scene.corner_name(i),
      millimetres(corner.x - outline[0].x),
      millimetres(corner.y - outline[0].y),
      millimetres(distance(corner, outline[(i + 1) % outline.size])),
    ]
    parts.push(table_line("cell", at, cells))
  }

  Html.join(parts)
}

fn table_line(class: Str, at: Vector, cells: [Text]) -> Html {
  Html.join(
    List.filled_by(cells.size, i => svg.text(class, at + vec2(11.0 + 17.0 * F64(i), 0.0), cells[i]))
  )
}
