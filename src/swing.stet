// A curve can pass every sample and still swing wide or loop between them.
import ./curve { Cubic, Piece }
import ./stroke { Point, Sample }

// Whether a piece may swing wide anywhere. It has to have a place for each of its samples.
pub fn swings_wide(samples: [Sample], tolerance: F64, piece: Piece) -> Bool {
  // With nothing between its ends to fit, a curve's handles are only a third of its length.
  if piece.places.size <= 2 { return false }

  any at in piece.first..piece.last { swings_wide_on_step(samples, tolerance, piece, at) }
}

// Whether a piece may get farther from the line between sample `at` and the next than half that
// line's length plus the tolerance. A curve lies within its handles' hull, so they're what's
// tested.
pub fn swings_wide_on_step(samples: [Sample], tolerance: F64, piece: Piece, at: Int) -> Bool {
  (from, to, part) = (samples[at].point, samples[at + 1].point, piece.over_step(at))
  leeway = tolerance + (to - from).length() / 2.0
  distance_to_segment(part.start_handle, from, to) > leeway
    or distance_to_segment(part.end_handle, from, to) > leeway
}

// Returns the farthest that the pieces get from the step that they're passing, or at most a tenth
// of the tolerance less. That has to be well above their coordinates' rounding.
pub fn straying(samples: [Sample], tolerance: F64, pieces: [Piece]) -> F64 {
  var found = 0.0
  for piece in pieces {
    for at in piece.first..piece.last {
      (from, to) = (samples[at].point, samples[at + 1].point)
      found = farthest(piece.over_step(at), from, to, found, tolerance / 10.0)
    }
  }

  found
}

// Returns how far a curve gets from a step, if that's more than `known`. It halves the curve until
// its handles show that it gets no more than `precision` farther.
fn farthest(curve: Cubic, from: Point, to: Point, known: F64, precision: F64) -> F64 {
  var found = known
  for end in [curve.start, curve.end] { found = max(found, distance_to_segment(end, from, to)) }

  handles = [curve.start_handle, curve.end_handle]
  if handles.any(handle => distance_to_segment(handle, from, to) > found + precision) {
    found = farthest(curve.part(0.0, 0.5), from, to, found, precision)
    found = farthest(curve.part(0.5, 1.0), from, to, found, precision)
  }

  found
}

pub fn distance_to_segment(point: Point, from: Point, to: Point) -> F64 {
  (offset, way) = (point - from, to - from)
  along = offset.dot(way)
  if along <= 0.0 { return offset.length() }
  if along >= way.length_squared() { return (point - to).length() }
  (offset - way * (along / way.length_squared())).length()
}
