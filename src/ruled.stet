// The straight lines that the artist ruled. The input doesn't mark them, so their length decides.
import ./curve { Cubic, Piece }
import ./stroke { Point, Sample }
import ./swing { distance_to_segment }

const least_length = 20.0  // In tolerances.
const least_ratio = 10.0   // A ruled line is this many times as long as each step next to it.
const most_halvings = 24   // Each brings the handles four times closer to the curve.

// Returns the sample that each ruled line starts from. It ends at the next one.
pub fn lines(samples: [Sample], tolerance: F64) -> Set<Int> {
  var steps = List<(Int, F64)>()
  for at in 0..samples.size - 1 {
    (from, to) = (samples[at].point, samples[at + 1].point)
    if from != to { steps.push((at, (to - from).length())) }
  }

  var starts = Set<Int>()
  for index, (at, length) in steps {
    if length < least_length * tolerance { continue }
    if steps.get(index - 1) is some((_, before)) and length < least_ratio * before { continue }
    if steps.get(index + 1) is some((_, after)) and length < least_ratio * after { continue }
    starts.add(at)
  }

  starts
}

// Whether a piece may leave any of these ruled lines. The piece and `starts` both count `samples`,
// which in a search are a trail's spots.
pub fn bends_any(samples: [Sample], tolerance: F64, piece: Piece, starts: Set<Int>) -> Bool {
  if starts.is_empty() { return false }
  any at in piece.first..piece.last { starts.has(at) and is_bent(samples, tolerance, piece, at) }
}

// Whether a piece may get farther than the tolerance from the step that starts at sample `at`.
pub fn is_bent(samples: [Sample], tolerance: F64, piece: Piece, at: Int) -> Bool {
  not stays_within(piece.over_step(at), samples[at].point, samples[at + 1].point, tolerance)
}

// A curve lies within its handles' hull, but may be much straighter than that. So where the hull
// leaves it in doubt, each half is tested.
fn stays_within(curve: Cubic, from: Point, to: Point, tolerance: F64, halvings: Int = 0) -> Bool {
  if not are_within([curve.start, curve.end], from, to, tolerance) { return false }
  if are_within([curve.start_handle, curve.end_handle], from, to, tolerance) { return true }

  halvings < most_halvings
    and stays_within(curve.part(0.0, 0.5), from, to, tolerance, halvings + 1)
    and stays_within(curve.part(0.5, 1.0), from, to, tolerance, halvings + 1)
}

fn are_within(points: [Point], from: Point, to: Point, tolerance: F64) -> Bool {
  points.all(point => distance_to_segment(point, from, to) <= tolerance)
}
