import ./geometry { Point }
import ./helpers { alcove_of, points }
import ./locate { Fix }
import ./survey { Tie }

test "a tie over half of the width checks it, and a tenth less doesn't, however long it is" {
  (x, needed) = each((4000, none), (3999, some(8000)))
  places = points([(0, 0)]) + [Point { x, y: 9000 }] + points([(900, 900), (800, 0)])
  rows = List.filled_by(places.size, i => {
    Row { number: i, readings: [], tapes: [], fix: Fix { places: [places[i]] }, misfit: 0 }
  })

  tie = each(Tie { from: 0, to: 1, length: 9849 }, Tie { from: 1, to: 0, length: 9849 })
  survey = Survey { baseline: 1, mark_c: none, points: [], ties: [tie] }
  expect still_to_measure(survey, rows, alcove_of(places)) == needed
}
