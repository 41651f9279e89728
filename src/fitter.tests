import vectors { vec2 }
import ./curve { Cubic }
import ./testing/pen_strokes { still_pen, through, traced }

const right: Point = vec2(1.0, 0.0)

test "the fitter recovers a cubic from its samples" {
  arch = Cubic {
    start: vec2(0.0, 0.0),
    start_handle: vec2(0.0, 60.0),
    end_handle: vec2(100.0, 60.0),
    end: vec2(100.0, 0.0),
  }

  xy = coordinates(traced(40, 0.0, 0, t => arch.at(t)))
  piece = Fitter.fit_run(xy, vec2(0.0, 1.0), vec2(0.0, -1.0), 0.5) else panic("the arch fits")
  expect (piece.curve.start_handle - arch.start_handle).length() < 2.0
  expect (piece.curve.end_handle - arch.end_handle).length() < 2.0
  expect piece.places.size == 40 and piece.places.is_sorted()
}

test "the fitter accepts a point at the tolerance, and refuses one beyond it" {
  xy = coordinates(through([(0.0, 0.0), (4.0, 3.0), (8.0, 0.0)]))
  expect Fitter.fit_run(xy, right, right, 3.0) is not none
  expect Fitter.fit_run(xy, right, right, 2.99) is none
}

test "the old rule splits at the worst point" {
  peak = through([(0.0, 0.0), (10.0, 0.0), (20.0, 0.0), (30.0, 90.0), (40.0, 0.0), (50.0, 0.0)])
  expect old_pieces(peak, 40.0).map(piece => (piece.first, piece.last)) == [(0, 3), (3, 5)]
}

test "a pen that never moves gives one piece" {
  dot = still_pen(each(1, 2, 5))
  [piece] = old_pieces(dot, 1.0) else panic("there's one piece")
  expect piece.curve.at(0.5) == vec2(3.0, 4.0)
}
