import ./alcove { Post }
import ./geometry { Point }
import ./helpers { points }
import ./locate { Fix }
import ./survey { Front, Settings, Tie }

fn measurement(
  dimension: Dimension,
  places: [Point],
  front: Front,
  ties: [Tie] = [],
  setback: u16 = 0,
) -> Measurement? {
  rows = List.filled_by(places.size, i => {
    Row { number: i, readings: [], tapes: [], fix: Fix { places: [places[i]] }, misfit: 0 }
  })

  posts = rows.map(row => Post { number: row.number, place: row.known_place() })
  survey = Survey { settings: Settings { setback }, baseline: 1, mark_c: none, points: [], ties }
  still_to_measure(dimension, survey, rows, alcove.rebuild(posts, front, setback))
}

test "a tie over half of the depth checks it, and a tenth less doesn't, whatever the setback" {
  (y, is_checked) = each((3000, true), (2999, false))
  places = [Point { x: 0, y: 0 }, Point { x: 0, y }] + points([(0, 600), (800, 600), (800, 0)])
  tie = each(Tie { from: 0, to: 1, length: y }, Tie { from: 1, to: 0, length: y })
  found = measurement(:depth, places, Front { left: 0, right: 4 }, [tie], each(0, 2000))
  expect (found is none) == is_checked
}

test "a tie from a jamb counts its depth in front of the front points" {
  places = points([(0, -100), (0, 0), (0, 200), (0, 600), (800, 600), (800, 0)])
  tie = Tie { from: 0, to: 2, length: 3000 }
  expect measurement(:depth, places, Front { left: 1, right: 5 }, [tie]) is none
}

test "a deeper point beyond the front points isn't the deepest" {
  places = points([(-100, 900), (0, 0), (0, 590), (800, 600), (800, 0), (900, 900)])
  expect measurement(:depth, places, Front { left: 1, right: 4 })
    == Measurement { from: 4, to: 3, length: 6000 }
}

test "of equal points it takes the first, and of equal lengths the left" {
  places = points([(0, 0), (400, 300), (700, 300), (800, 0)])
  expect measurement(:depth, places, Front { left: 0, right: 3 })
    == Measurement { from: 0, to: 1, length: 5000 }
}

test "a tie over half of the width checks it, and a tenth less doesn't, however long it is" {
  (x, needed) = each((4000, none), (3999, some(Measurement { from: 0, to: 3, length: 8000 })))
  places = points([(0, 0)]) + [Point { x, y: 9000 }] + points([(900, 900), (800, 0)])
  tie = each(Tie { from: 0, to: 1, length: 9849 }, Tie { from: 1, to: 0, length: 9849 })
  expect measurement(:width, places, Front { left: 0, right: 3 }, [tie]) == needed
}
