// A tap of the pen, which may tremble every which way, but stays in one dot.
import vectors { vec2 }
import ./curve { Cubic, Piece }
import ./stroke { Point, Samples, Tolerance }
import ./trail { Trail }

// Returns the middle of the samples' bounding box, if the stroke is a tap.
pub fn find_middle(samples: Samples, tolerance: Tolerance) -> Point? {
  var low = samples[0].point, high = low
  for sample in samples {
    if sample.is_pinned { return none }
    low = vec2(min(low.x, sample.point.x), min(low.y, sample.point.y))
    high = vec2(max(high.x, sample.point.x), max(high.y, sample.point.y))
  }

  middle = (low + high) / 2.0
  is_tap = samples.all(sample => (sample.point - middle).length() < tolerance)
  if is_tap { middle } else { none }
}

// Returns a piece that's at `middle` halfway along, and passes every spot there but the two ends.
// With its handles together, neither half gets as far as the tolerance from its own end.
pub fn piece(trail: Trail, middle: Point) -> Piece {
  last = trail.spots.size - 1
  (start, end) = (trail.point(0), trail.point(last))
  handle = middle + ((middle - start) + (middle - end)) / 6.0
  curve = Cubic { start, start_handle: handle, end_handle: handle, end }

  var places = List.filled(last + 1, 0.5)
  places[0] = 0.0
  places[last] = 1.0
  trail.over_samples(Piece { first: 0, last, curve, places })
}
