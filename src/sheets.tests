import ./geometry { nearest_point, segments }
import ./helpers { points, square_walls }

// An upright A4 sheet takes 150 by 213 mm of the edge, and a sideways one 237 by 126.
test "sheets turn to suit the edge" {
  sheets = lay_out(segments(square_walls), :a4)
  expect sheets.map(sheet => sheet.width > sheet.height)
    == [false, false, false, true, true, true, false, false, false]
}

type Place = Int where -20_000 <= it <= 20_000

test "the sheets show the whole edge, and each joins the next" (
  places: List<(Place, Place)>,
  paper: Paper,
) {
  outline = points([(0, 0)]) + places.map(((x, y)) => Point { x, y }) + points([(900, 0)])
  edges = segments(outline)
  sheets = lay_out(edges, paper)
  expect sheets.first()?.start == outline.first() and sheets.last()?.end == outline.last()
  for i, sheet in sheets {
    expect i == 0 or sheet.start == sheets[i - 1].end
    expect edges.any(edge => edge.distance_to(sheet.end.vector()) < 1.0)
    expect shows(sheet, sheet.start) and shows(sheet, sheet.end)
  }

  for edge in edges {
    for step in 0..=40 {
      spot = nearest_point(edge.from.vector().mix(edge.to.vector(), F64(step) / 40.0))
      expect sheets.any(sheet => shows(sheet, spot))
    }
  }
}

// With 19 mm to spare on every side.
fn shows(sheet: Sheet, point: Point) -> Bool {
  inner = sheet.window.grown(-190)
  inner.left <= point.x <= inner.right and inner.front <= point.y <= inner.back
}
