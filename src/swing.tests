import ./testing/cubics { grid_cubic }
import ./testing/pen_strokes { through }
import ./testing/slow_models { walked_straying }

test "straying is what a walk along the curve finds, to a tenth of the tolerance" (
  handles: [(i8, i8); 2],
  middle: (i8, i8),
) {
  curve = grid_cubic([(0, 0), handles[0], handles[1], (60, 0)])
  samples = through([(0.0, 0.0), (F64(middle.0), F64(middle.1)), (60.0, 0.0)])
  pieces = [Piece { first: 0, last: 2, curve, places: [0.0, 0.3, 1.0] }]
  walked = walked_straying(samples, pieces)
  tolerance = each(1e-9, 1.0, 30.0)

  // The walk may step over the very tip.
  expect walked - tolerance / 10.0 - 1e-12 <= straying(samples, tolerance, pieces) <= walked + 0.02
}
