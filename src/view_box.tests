import ./drawn { DrawnPiece }

fn stroke_through(pieces: [[[F64; 2]; 4]]) -> DrawnStroke {
  drawn_pieces = pieces.map(points => DrawnPiece { points, ends_in_corner: false })
  DrawnStroke { name: none, pieces: drawn_pieces, pressure: [] }
}

test "any end, join or control point of any stroke can set an edge" {
  var pieces = List.filled(4, [[1.0, 2.0]; 4])
  pieces[each(0..4)][each(0..4)] = [-7.0, 30.0]
  expect around([stroke_through(pieces[..2]), stroke_through(pieces[2..])], 0.5)
    == ViewBox { x: Extent { start: -7.5, size: 9.0 }, y: Extent { start: 1.5, size: 29.0 } }
}

// Tenths aren't exact, so the far edge is often a last digit away from where it was meant to be.
test "ordinary rounding doesn't change the margin" (a: i16, b: i16, tenths: u8) {
  (low, high) = (F64(min(a, b)) / 10.0, F64(max(a, b)) / 10.0)
  width = (F64(tenths) + 1.0) / 10.0
  found = extent([high, low], width)
  expect found.start == low - width and (found.start + found.size).is_near(high + width, 1e-11)
}

// The old module has given a stroke handles that are 100,000 times its size.
test "a control point that's far out leaves room at both edges" {
  far = each(1.0, -1.0) * each(1e4, 1e5, 1.7e8, 1e30)
  width = 1e-12
  found = extent([0.0, 1.0, far], width)
  (low, high) = (min(far, 0.0), max(far, 1.0))

  // Each difference is of two floats that are close together, so it's exact.
  room_below = low - found.start
  room_above = if far > 0.0 {
    found.size - high + found.start
  } else {
    found.start + found.size - high
  }

  for room in [room_below, room_above] { expect width / 2.0 <= room <= 1e-15 * far.abs() }
}
