import ./testing/cubics { grid_cubic }
import ./testing/pen_strokes { through, with_jumps }
import ./testing/slow_models { bows, is_ruled }

fn lines_along(xs: [F64], tolerance: F64 = 1.0) -> List<Int> {
  lines(through(xs.map(x => (x, 0.0))), tolerance).keys()
}

test "a ruled line is at least 20 tolerances long" {
  expect lines_along([0.0, 20.0]) == [0] and lines_along([0.0, 19.99]) == []
  expect lines_along([0.0, 60.0], 3.0) == [0] and lines_along([0.0, 59.99], 3.0) == []
}

test "a ruled line is at least 10 times as long as each step next to it, and a rest is no step" {
  expect lines_along([0.0, 3.0, 3.0, 33.0, 33.0, 36.0]) == [2]
  expect lines_along([-0.01, 3.0, 3.0, 33.0, 33.0, 36.0]) == []
  expect lines_along([0.0, 3.0, 3.0, 33.0, 33.0, 36.01]) == []
}

test "the ruled lines are those of a slow model" {
  (samples, tolerance) = (with_jumps(each(0..100)), each(1.0, 8.0))
  found = lines(samples, tolerance)
  for at in 0..samples.size - 1 { expect found.has(at) == is_ruled(samples, tolerance, at) }
}

test "a line is bent just if a walk along the curve leaves the tolerance" (handles: [(i8, i8); 2]) {
  samples = through([(0.0, 0.0), (60.0, 0.0)])
  curve = grid_cubic([(0, 0), handles[0], handles[1], (60, 0)])
  piece = Piece { first: 0, last: 1, curve, places: [0.0, 1.0] }
  bow = bows(samples, [piece])[0]
  expect is_bent(samples, bow - 1e-9, piece, 0) and not is_bent(samples, bow + 0.02, piece, 0)
}
