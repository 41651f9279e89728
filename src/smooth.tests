import math { pi }
import vectors { vec2 }
import ./testing/cubics { straight_cubic }

fn toward(angle: F64) -> Point { vec2(angle.cos(), angle.sin()) }

fn is_smooth_turn(join: Point, length: F64, heading: F64, turn: F64) -> Bool {
  before = straight_cubic(join - toward(heading) * length, join)
  is_smooth_join(before, straight_cubic(join, join + toward(heading + turn) * (2.0 * length)))
}

test "a join may turn by a millionth of a radian, at any size" (heading: i8) {
  size = each(1e-100, 1.0, 1e96)
  (join, side) = (vec2(900.0, -400.0) * size, each(1.0, -1.0))
  expect is_smooth_turn(join, size, F64(heading), side * 0.9e-6)
  expect not is_smooth_turn(join, size, F64(heading), side * each(1.1e-6, 0.1, pi / 2.0, pi))
}

// Floats near 1e15 are an eighth apart, and the handles here are 100 and 200 long.
test "far from the origin, a join may turn by about as much as rounding would turn it" (angle: i8) {
  expect is_smooth_turn(vec2(1e15, 1e15), 300.0, F64(angle), 0.0)
  expect not is_smooth_turn(vec2(1e15, 1e15), 300.0, F64(angle), 0.02)
}

test "a handle of no length is a kink, unless rounding could have swallowed it" {
  (x, is_excused) = each((0.0, false), (1e6, false), (1e15, true))
  var before = straight_cubic(vec2(x - 3.0, 0.0), vec2(x, 0.0))
  var after = straight_cubic(vec2(x, 0.0), vec2(x, 3.0))
  (before_collapses, after_collapses) = each((true, false), (false, true), (true, true))
  if before_collapses { before.end_handle = before.end }
  if after_collapses { after.start_handle = after.start }
  expect is_smooth_join(before, after) == is_excused
}

test "a handle whose square overflows still has a direction" {
  before = straight_cubic(vec2(-3.0, 0.0), vec2(0.0, 0.0))
  after = straight_cubic(vec2(0.0, 0.0), vec2(3.0, 0.0))
  expect is_smooth_join(before, Cubic { ..after, start_handle: vec2(1e200, 0.0) })
  expect not is_smooth_join(before, Cubic { ..after, start_handle: vec2(1e200, 1e199) })
}

// The old fitter squares lengths, and a square below about 1e-308 loses its digits.
test "a handle of no length is excused on a piece that's too short to square" {
  (length, is_excused) = each((1e-160, true), (1e-140, false))
  before = straight_cubic(vec2(-3.0, 0.0), vec2(0.0, 0.0))
  after = straight_cubic(vec2(0.0, 0.0), vec2(length, 0.0))
  expect is_smooth_join(before, Cubic { ..after, start_handle: after.start }) == is_excused
}
