// Single curves for the other tests to measure.
import vectors { vec2 }
import ../curve { Cubic }
import ../stroke { Point }

pub fn point_of(pair: (i8, i8)) -> Point { vec2(F64(pair.0), F64(pair.1)) }

pub fn cubic_with(controls: [Point]) -> Cubic {
  [start, start_handle, end_handle, end] = controls else panic("there are four")
  Cubic { start, start_handle, end_handle, end }
}

pub fn grid_cubic(controls: [(i8, i8); 4]) -> Cubic { cubic_with(controls.map(point_of)) }

// Its handles are each a third of its length.
pub fn straight_cubic(start: Point, end: Point) -> Cubic {
  third = (end - start) / 3.0
  Cubic { start, start_handle: start + third, end_handle: end - third, end }
}
