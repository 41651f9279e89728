import ./written { WrittenPiece }

fn stroke_through(pieces: [[[F64; 2]; 4]]) -> WrittenStroke {
  written_pieces = pieces.map(points => WrittenPiece { points, ends_in_corner: false })
  WrittenStroke { name: none, pieces: written_pieces, pressure: [] }
}

test "any end, join or control point of any stroke can set an edge" {
  var pieces = List.filled(4, [[1.0, 2.0]; 4])
  pieces[each(0..4)][each(0..4)] = [-7.0, 30.0]
  expect around([stroke_through(pieces[..2]), stroke_through(pieces[2..])], 0.5)
    == ViewBox { x: Extent { start: -7.5, size: 9.0 }, y: Extent { start: 1.5, size: 29.0 } }
}

// Tenths aren't exact, so the far edge is often a last digit away from where it was meant to be.
test "ordinary rounding doesn't change the margin" (a: i16, b: i16, tenths: u8) {
  (low, high) = (F64(min(a, b)) / 10.0, F64(max(a, b)) / 10.0)
  width = (F64(tenths) + 1.0) / 10.0
  found = extent([high, low], width)
  expect found.start == low - width and (found.start + found.size).is_near(high + width, 1e-11)
}

// The old module has given a stroke handles that are 100,000 times its size.
test "a control point that's far out leaves room at both edges" {
  far = each(1.0, -1.0) * each(1e4, 1e5, 1.7e8, 1e30)
  width = 1e-12
  found = extent([0.0, 1.0, far], width)
  (low, high) = (min(far, 0.0), max(far, 1.0))

  // Each difference is of two floats that are close together, so it's exact.
  room_below = low - found.start
  room_above = if far > 0.0 {
    found.size - high + found.start
  } else {
    found.start + found.size - high
  }

  for room in [room_below, room_above] { expect width / 2.0 <= room <= 1e-15 * far.abs() }
}

const small_page = Page { width: 80.0, height: 60.0 }

fn bounds_on_page(points: [[F64; 2]; 4], width: F64) -> [F64; 4] {
  strokes = [stroke_through([[[40.0, 30.0]; 4]]), stroke_through([[[9.0, 9.0]; 4], points])]
  box = for_page(small_page, strokes, width)
  [box.x.start, box.y.start, box.x.size, box.y.size]
}

test "ink or a handle may touch the page's edge" {
  points = each(
    [[1.0, 1.0], [20.0, 1.0], [50.0, 1.0], [79.0, 1.0]],
    [[79.0, 59.0]; 4],
    [[10.0, 10.0], [0.0, 0.0], [80.0, 60.0], [70.0, 50.0]],
    [[10.0, 4.0], [20.0, 0.0], [30.0, 0.0], [40.0, 4.0]],
  )

  expect bounds_on_page(points, 2.0) == [0.0, 0.0, 80.0, 60.0]
}

test "just the edge that ink would cross is moved" {
  expect bounds_on_page([[0.0, 30.0]; 4], 2.0) == [-2.0, 0.0, 82.0, 60.0]
  expect bounds_on_page([[40.0, 0.5]; 4], 2.0) == [0.0, -1.5, 80.0, 61.5]
  expect bounds_on_page([[79.5, 30.0]; 4], 2.0) == [0.0, 0.0, 81.5, 60.0]
  expect bounds_on_page([[40.0, 60.0]; 4], 2.0) == [0.0, 0.0, 80.0, 62.0]
}

test "ink is kept in the middle of a piece, and so is a handle that's far from any ink" {
  expect bounds_on_page([[10.0, 3.0], [20.0, 0.0], [30.0, 0.0], [40.0, 3.0]], 2.0)
    == [0.0, -2.0, 80.0, 62.0]
  expect bounds_on_page([[40.0, 30.0], [-5.0, 30.0], [40.0, 61.0], [40.0, 30.0]], 2.0)
    == [-7.0, 0.0, 87.0, 63.0]
}

test "rounding never takes any of the page away" (tenths: u16, past: u8) {
  size = (F64(tenths) + 1.0) / 10.0
  found = page_extent(size, [-(F64(past) + 1.0) * each(0.1, 77.7, 1e30)], [size / 2.0], 0.01)
  expect found.start < 0.0 and found.start + found.size >= size
}

test "the box has all the ink and handles, and an edge moves only for them" (
  controls: [(u8, u8); 4],
  quarters: u8,
) {
  var points = [[0.0; 2]; 4]
  for k, (x, y) in controls { points[k] = [F64(x) / 3.0 - 2.0, F64(y) / 4.0 - 2.0] }

  width = (F64(quarters % 32) + 1.0) / 4.0
  curve = cubic_of(WrittenPiece { points, ends_in_corner: false })
  walk = List.filled_by(501, step => curve.at(F64(step) / 500.0)).map(point => [point.x, point.y])
  bounds = bounds_on_page(points, width)

  axis = each(0, 1)
  needed = points.map(point => point[axis])
    + walk.flat_map(point => [point[axis] - width / 2.0, point[axis] + width / 2.0])
  (start, end, size) = (bounds[axis], bounds[axis] + bounds[axis + 2], [80.0, 60.0][axis])
  expect start <= 0.0 and size <= end and needed.all(at => start - 1e-12 <= at <= end + 1e-12)

  // The walk may step over the very tip.
  expect start == 0.0 or needed.any(at => at < 1e-3)
  expect end.is_near(size, 1e-12) or needed.any(at => at > size - 1e-3)
}
