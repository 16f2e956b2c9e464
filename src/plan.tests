import ./helpers { alcove_of, points }

test "the plan has the overall sizes, each corner and each gap" {
  walls = points([(0, 0), (0, 600), (800, 600), (800, 400), (1040, 400), (1000, 0)])
  fitted = counter.fit(alcove_of(walls), 0, 30) else panic("it fits")
  drawing = draw("Till", fitted, gaps.find_gaps(fitted, 60), ["A note"])
  for words in ["994.0 along the front", "597.0 overall", "F1: 43.1", "A note", "c6", "200.0"] {
    expect drawing.contains(">{words}</text>")
  }

  expect drawing.count("<polygon class='filler'") == 1 and not drawing.contains(">c7<")
}

test "the overall width is given too, where it's more than the front's" {
  walls = points([(0, 0), (60, 600), (1060, 600), (1000, 0)])
  fitted = counter.fit(alcove_of(walls), 100, 30) else panic("it fits")
  expect draw("Till", fitted, [], []).contains(">1053.5 overall<")
}
