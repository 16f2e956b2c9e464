import ./alcove { Alcove }
import ./clearance { Drift }
import ./helpers {
  Roughness, alcove_of, any_joints, counter_of, in_one_piece, in_pieces, points, rough_alcove,
}
import ./job
import ./parse
import ./report

test "the plan has the overall sizes, each corner and each gap" {
  walls = points([(0, 0), (0, 600), (800, 600), (800, 400), (1040, 400), (1000, 0)])
  fitted = in_one_piece(alcove_of(walls), 0) else panic("it fits")
  drawing = draw("Till", fitted, gaps.find_gaps(fitted, 60), ["A note"])
  for words in ["994.0 along the front", "597.0 overall", "F1: 43.1", "A note", "c6", "200.0"] {
    expect drawing.contains(">{words}</text>")
  }

  expect drawing.count("<polygon class='filler'") == 1 and not drawing.contains(">c7<")
}

test "the overall width is given too, where it's more than the front's" {
  walls = points([(0, 0), (60, 600), (1060, 600), (1000, 0)])
  fitted = in_one_piece(alcove_of(walls), 100) else panic("it fits")
  expect draw("Till", fitted, [], []).contains(">1053.5 overall<")
}

test "the plan draws the whole of every gap, within the page" (
  seed: u16,
  roughness: Roughness,
  drift: Drift,
) {
  fitted = in_one_piece(rough_alcove(seed, roughness), drift) else panic("it fits")
  found = gaps.find_gaps(fitted, 60)
  drawn = draw("Till", fitted, found, []).lines().filter_map(line => {
    line.strip_prefix("<polygon class='filler' points='")?.strip_suffix("'/>")
  })

  expect drawn.map(pairs => pairs.words().count()) == found.map(gap => gap.shape.size)
  for pairs in drawn {
    for pair in pairs.words() {
      [x, y] = pair.split(',').filter_map(number => number.to_float()) else panic("it's a pair")
      expect 0.0 < x < page_width and 0.0 < y < tables_top
    }
  }
}

fn attribute(element: Str, name: Str) -> F64 {
  element.cut_text(" {name}='").1?.cut('\'').0.to_float() else panic("a text has a position")
}

test "the line about the depth is on the page and clear of the corner table, with any numbers" {
  prefix = "1".repeat(each(0..19))
  lines = ["1 A=0 B=800", "2 A=600 B=1000", "3 A=1000 B=600", "4 A=800 B=0"]
  done = job.work_out(parse.read_survey("mark B A=800\n{prefix}" + lines.join("\n{prefix}")))
  fitted = counter_of(done) else panic("it fits")
  drawing = draw("Till", fitted, [], report.conclusion(done))
  texts = drawing.lines().filter(line => line.starts_with("<text") and line.contains(" y='"))
  note = texts.first_where(text => text.contains(">No tie checks")) else panic("there's no tie")

  // In DejaVu Sans, which is a wide font, the line's words take under 128 mm and a digit 2.2.
  digits = 2 * (prefix.size + 1) + 4
  end = attribute(note, "x") + 128.0 + 2.2 * F64(digits)
  expect end < page_width
  for text in texts {
    if text != note and (attribute(text, "y") - attribute(note, "y")).abs() < svg.line_height {
      expect attribute(text, "x") - 10.0 > end
    }
  }

  expect texts.all(text => attribute(text, "y") < height_of(drawing))
}

fn height_of(drawing: Str) -> F64 {
  drawing.cut_text(`height="`).1?.cut('m').0.to_float() else panic("a page has a height")
}

fn words_in(drawing: Str, class: Str) -> List<Text> {
  drawing.lines().filter_map(line => {
    copy (try line.strip_prefix("<text class='{class}'")?.cut('>').1?.strip_suffix("</text>"))
  })
}

test "each piece's corners are measured from its own, in the order of going in" {
  walls = points([(0, 0), (0, 600), (1920, 600), (1800, 0)])
  drawing = draw("Till", in_pieces(alcove_of(walls), [10_000]) else panic("it fits"), [], [])
  expect words_in(drawing, "note")[1..].map(note => note.cut(':').0)
    == ["Corners of piece 2", "Corners of piece 1"]
  expect words_in(drawing, "cell").chunks(4).map(row => row.join(" ")) == [
    "c1 0.0 0.0 597.0",
    "c2 0.0 597.0 916.3",
    "c3 916.3 597.0 608.8",
    "c4 796.9 0.0 796.9",
    "c1 0.0 0.0 597.0",
    "c2 0.0 597.0 997.0",
    "c3 997.0 597.0 597.0",
    "c4 997.0 0.0 997.0",
  ]
}

test "every piece has its shape, its number, its arrow and a table that's on the page" (
  seed: u16,
  roughness: Roughness,
) {
  fitted = in_pieces(rough_alcove(seed, roughness), any_joints(seed, 7000, 8000))
    else panic("the joints are well in")
  drawing = draw("Till", fitted, [], [])
  for shape in ["<polygon class='counter'", "<polyline class='mark'"] {
    expect drawing.count(shape) == fitted.pieces.size
  }

  for number in 1..=fitted.pieces.size { expect drawing.count(">Piece {number}</text>") == 1 }

  cells = drawing.lines().filter(line => line.starts_with("<text class='cell'"))
  places = Set.of(cells.map(cell => "{attribute(cell, "x")} {attribute(cell, "y")}"))
  expect places.size == 4 * fitted.pieces.sum(piece => piece.outline.size)
  expect cells.all(cell => attribute(cell, "y") < height_of(drawing))
}

test "the plan dimensions the overhang, and each table starts from the new front left corner" {
  walls = points([(0, 0), (0, 600), (1920, 600), (1800, 0)])
  fitted = in_pieces(Alcove { ..alcove_of(walls), overhang: 300 }, [10_000]) else panic("it fits")
  drawing = draw("Till", fitted, [], [])
  for words in ["30.0 overhang", "627.0 overall", "1793.9 along the front"] {
    expect words_in(drawing, "label blue").has(words)
  }

  expect words_in(drawing, "cell").chunks(4).map(row => row.join(" ")) == [
    "c1 0.0 0.0 627.0",
    "c2 0.0 627.0 916.3",
    "c3 916.3 627.0 608.8",
    "c4 796.9 30.0 30.0",
    "c5 796.9 0.0 796.9",
    "c1 0.0 0.0 627.0",
    "c2 0.0 627.0 997.0",
    "c3 997.0 627.0 627.0",
    "c4 997.0 0.0 997.0",
  ]
}

test "the labels at the two ends of a short overhang don't cross" {
  walls = points([(0, 0), (120, 600), (1920, 600), (1800, 0)])
  fitted = in_one_piece(Alcove { ..alcove_of(walls), overhang: 300 }, 200) else panic("it fits")
  labels = draw("Till", fitted, [], []).lines().filter(line => line.contains("'label brown'"))
  [c1, c2, _, _, c5, c6] = labels.map(label => attribute(label, "y")) else panic("there are six")
  expect c1 > c2 and c6 > c5
}
