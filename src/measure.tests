import vectors { vec2 }
import ./testing/cubics { cubic_with, grid_cubic, point_of }
import ./testing/pen_strokes { through }

test "the distance agrees with a walk along the curve" (controls: [(i8, i8); 4], to: (i8, i8)) {
  curve = grid_cubic(controls)
  var nearest = F64.infinity(), longest_step = 0.0
  for step in 0..=4000 {
    here = curve.at(F64(step) / 4000.0)
    nearest = min(nearest, (here - point_of(to)).length())
    longest_step = max(longest_step, (here - curve.at(F64(max(step - 1, 0)) / 4000.0)).length())
  }

  expect nearest - longest_step - 1e-9 <= distance_to(curve, point_of(to)) <= nearest + 1e-9
}

// Where a curve comes to a stop, as at a cusp, its parameter is found less precisely.
test "a point on the curve has no error" (controls: [(i8, i8); 4], step: u8) {
  curve = grid_cubic(controls)
  expect distance_to(curve, curve.at(F64(step) / 255.0)) < 1e-6
}

test "errors don't depend on where the fitter says that the samples are" {
  samples = through([(0.0, 0.0), (2.0, 3.0), (5.0, -1.0), (9.0, 0.0)])
  curve = grid_cubic([(0, 0), (3, 0), (6, 0), (9, 0)])
  measured =
    errors(distances(samples, [Piece { first: 0, last: 3, curve, places: [0.0, 0.9, 0.9, 1.0] }]))
  expect measured.largest.is_near(3.0, 1e-12) and measured.mean.is_near(1.0, 1e-12)
}

test "a sample that no piece stands for has an infinite error" {
  samples = through([(0.0, 0.0), (9.0, 0.0)])
  curve = grid_cubic([(0, 0), (3, 0), (6, 0), (9, 0)])
  expect errors(distances(samples, [Piece { first: 1, last: 7, curve, places: [] }])).largest
    == F64.infinity()
}

// The old module fitted this to a pen that jumped and then barely moved, with a tolerance of 0.001.
test "a long handle doesn't blur the distance at the curve's other end" {
  (start, end) = (vec2(92.7852738077, -166.4941183275), vec2(1552.8215219458, 1506.5231309676))
  (far, near) = (vec2(176757738.98624855, 160180614.14653164), vec2(1565.8473625706, 577.14564069))
  curve = each(
    Cubic { start, start_handle: far, end_handle: near, end },
    Cubic { start: end, start_handle: near, end_handle: far, end: start },
  )

  t = each(1e-7, 1.5e-6, 1e-4, 0.5)
  expect distance_to(curve, curve.at(t)) < 1e-6
  expect distance_to(curve, curve.at(1.0 - t)) < 1e-6
}

// Tenths aren't exact, so there rounding can hide the slope's change of sign from both halves.
test "the point where a curve's halves meet has no error" (controls: [(i8, i8); 4]) {
  curve = cubic_with(controls.map(pair => point_of(pair) / 10.0))
  expect distance_to(curve, curve.at(0.5)) < 1e-9
}
