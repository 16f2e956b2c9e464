import ./alcove { Alcove }
import ./helpers { alcove_of, in_one_piece, in_pieces, points, square_walls }

test "a sheet is full size, and shows the cut, the gap beside it and its joins" {
  walls = points([(0, 0), (-20, 600), (1000, 600), (1000, 0)])
  fitted = in_one_piece(alcove_of(walls), 0) else panic("it fits")
  pages = sheets.pages_for(fitted.pieces, :a4)
  drawing = draw("Till", fitted, gaps.find_gaps(fitted, 60), pages, 1)
  expect drawing.contains(`width="210mm" height="297mm" viewBox="0 0 210 297"`)

  // The left edge is 597 long, and runs up the middle of the page.
  expect drawing.contains("<polygon class='counter' points='105,468 105,-129 1099,-129 1099,468'/>")
  expect drawing.contains("<polygon class='filler'")
  for words in ["Sheet 2 of 9: Till", "join to 1", "join to 3", "x 0", "y 300"] {
    expect drawing.contains(">{words}</text>")
  }
}

test "every sheet asks the printer for its own size of paper" {
  fitted = in_one_piece(alcove_of(points([(0, 0), (0, 900), (2000, 900), (2000, 0)])), 0)
    else panic("it fits")
  pages = sheets.pages_for(fitted.pieces, each(sheets.Paper.all))
  for i, page in pages {
    size = [page.sheet.width, page.sheet.height]
      .map(side => "{svg.number(F64(side) / 10.0)}mm")
      .join(" ")
    expect draw("Till", fitted, [], pages, i).contains("size: {size}")
  }
}

// An upright A4 sheet has room for 40 of the widest letters.
fn expect_number_is_on_the_paper(job_name: Str) {
  fitted = in_one_piece(alcove_of(square_walls), 0) else panic("it fits")
  drawing = draw(job_name, fitted, [], sheets.pages_for(fitted.pieces, :a4), 1)
  heading = drawing.cut_text("<text class='name'").1?.cut('>').1 else panic("it has a heading")
  expect heading.first_bytes(40).contains("2 of 9")
}

test "a long job name doesn't push the sheet's number off the paper" {
  expect_number_is_on_the_paper(
    "Till counter and back bar servery, Unit 14, Mill Street Shopping Centre, Upper Ground Floor"
  )
}

test "no job name hides the sheet's number" (name: Text, times: u8) {
  expect_number_is_on_the_paper(name.repeat(times))
}

test "each piece has its own sheets, which name it, and start a new grid and a new run of joins" {
  fitted = in_pieces(alcove_of(square_walls), [4250]) else panic("it fits")
  pages = sheets.pages_for(fitted.pieces, :a4)
  expect pages.map(page => page.piece) == List.filled(7, 0) + List.filled(8, 1)

  (last, first) = (draw("Till", fitted, [], pages, 6), draw("Till", fitted, [], pages, 7))
  for words in ["Sheet 7 of 15, piece 1: Till", "join to 6", "x 400", "c4"] {
    expect last.contains(">{words}</text>")
  }

  for words in ["Sheet 8 of 15, piece 2: Till", "join to 9", "x 0", "c1"] {
    expect first.contains(">{words}</text>")
  }

  for drawing in [last, first] {
    expect drawing.count(">join to") == 1 and drawing.count("<polygon class='counter'") == 1
  }
}

test "with an overhang, the first sheet and its grid start from the new front left corner" {
  fitted =
    in_one_piece(Alcove { ..alcove_of(square_walls), overhang: 300 }, 0) else panic("it fits")
  drawing = draw("Till", fitted, [], sheets.pages_for(fitted.pieces, :a4), 0)
  expect drawing.contains("<polygon class='counter' points='105,255 105,-372 1099,-372 1099,255'/>")
  expect drawing.contains("points='10,255 200,255'/>\n<text class='small' x='10.8' y='254.2'>y 0<")
}
