// Judges whether two curves meet smoothly, from their control points alone.
import ./curve { Cubic }
import ./stroke { Point }

const widest_kink = 1e-6      // In radians.
const shortest_handle = 1e-6  // As a share of a curve's chord. The old fitter makes none shorter.
const least_length = 1e-150   // The squares of shorter lengths are too small for a float.

// Whether the handles on the two sides of a join are in line, as nearly as floats can put them.
pub fn is_smooth_join(before: Cubic, after: Cubic) -> Bool {
  kink(before, after) <= widest_kink + play(before.reversed()) + play(after)
}

// Returns the distance between the two unit directions, which for a small angle is that angle. A
// handle of no length could point anywhere, so it counts as turning straight back.
fn kink(before: Cubic, after: Cubic) -> F64 {
  arriving = direction(before.end - before.end_handle) else return 2.0
  leaving = direction(after.start_handle - after.start) else return 2.0
  (arriving - leaving).length()
}

// It's scaled first, since a very long or short handle's square wouldn't fit in a float.
fn direction(handle: Point) -> Point? { (handle / handle.max_abs_component()).normalize() }

// Returns how far rounding may have turned a curve's first handle. That's next to nothing, unless
// the handle is so short that only the last digits of its coordinates tell it from the start.
fn play(curve: Cubic) -> F64 {
  grain = 4.0 * F64.epsilon() * curve.start.max_abs_component() + least_length
  chord = (curve.end - curve.start).length()
  grain / max((curve.start_handle - curve.start).length(), shortest_handle * chord)
}
