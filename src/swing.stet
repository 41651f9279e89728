// A curve can pass every sample and still swing wide or loop between them.
import ./curve { Piece }
import ./stroke { Point, Sample }

// Whether a piece may get farther from the line between two neighboring samples than half that
// line's length plus the tolerance. Each stretch lies within its handles' hull, so they're what's
// tested. The piece has to have a place for each of its samples.
pub fn strays(samples: [Sample], tolerance: F64, piece: Piece) -> Bool {
  // With nothing between its ends to fit, a curve's handles are only a third of its length.
  if piece.places.size <= 2 { return false }

  for offset in 1..piece.places.size {
    (from, to) = (samples[piece.first + offset - 1].point, samples[piece.first + offset].point)
    stretch = piece.curve.part(piece.places[offset - 1], piece.places[offset])
    leeway = tolerance + (to - from).length() / 2.0
    for handle in [stretch.start_handle, stretch.end_handle] {
      if distance_to_segment(handle, from, to) > leeway { return true }
    }
  }

  false
}

fn distance_to_segment(point: Point, from: Point, to: Point) -> F64 {
  (offset, way) = (point - from, to - from)
  along = offset.dot(way)
  if along <= 0.0 { return offset.length() }
  if along >= way.length_squared() { return (point - to).length() }
  (offset - way * (along / way.length_squared())).length()
}
