// Slow, plain versions of the rules, for the tests to compare with. They stay apart from the code
// that they check, so that one slip can't change both.
import vectors { vec2 }
import ../curve { Cubic, Piece }
import ../stroke { Point, Samples }

// Whether the handles on the two sides of a join are in line, and neither has collapsed.
pub fn is_smooth(before: Cubic, after: Cubic) -> Bool {
  arriving = (before.end - before.end_handle).normalize() else return false
  leaving = (after.start_handle - after.start).normalize() else return false
  (arriving - leaving).length() < 1e-6
}

// Whether the curve from each sample to the next stays within their distance apart, plus the
// tolerance, of the point midway between them.
pub fn stays_close(samples: Samples, tolerance: F64, piece: Piece) -> Bool {
  for offset in 1..piece.places.size {
    (from, to) = (samples[piece.first + offset - 1].point, samples[piece.first + offset].point)
    (low, high) = (piece.places[offset - 1], piece.places[offset])
    for step in 0..=8 {
      point = piece.curve.at(low + (high - low) * F64(step) / 8.0)
      is_close = (point - from.mix(to, 0.5)).length() <= (to - from).length() + tolerance + 1e-9
      if not is_close { return false }
    }
  }

  true
}

// A slow model of the rule for a ruled line, for the step from this sample to the next.
pub fn is_ruled(samples: Samples, tolerance: F64, at: Size) -> Bool {
  (from, to) = (samples[at].point, samples[at + 1].point)
  before = samples[..at].last_where(sample => sample.point != from)?.point else from
  after = samples[at + 1..].first_where(sample => sample.point != to)?.point else to
  length = (to - from).length()
  length >= 20.0 * tolerance
    and length >= 10.0 * (from - before).length()
    and length >= 10.0 * (after - to).length()
}

pub fn ruled_steps(samples: Samples) -> List<Int> {
  List.filled_by(samples.size - 1, at => Int(at)).filter(at => is_ruled(samples, 1.0, at))
}

// Walks the curve from each sample to the next, and returns how far it gets from their segment.
pub fn bows(samples: Samples, pieces: [Piece]) -> List<F64> {
  var found = List<F64>()
  for piece in pieces {
    for offset in 1..piece.places.size {
      (from, to) = (samples[piece.first + offset - 1].point, samples[piece.first + offset].point)
      (low, high) = (piece.places[offset - 1], piece.places[offset])
      way = (to - from).normalize_or_zero()

      var farthest = 0.0
      for step in 0..=200 {
        point = piece.curve.at(low + (high - low) * F64(step) / 200.0)
        nearest = from + way * (point - from).dot(way).clamp(0.0, (to - from).length())
        farthest = max(farthest, (point - nearest).length())
      }

      found.push(farthest)
    }
  }

  found
}

pub fn walked_straying(samples: Samples, pieces: [Piece]) -> F64 {
  bows(samples, pieces).max() else 0.0
}

pub fn keeps_lines(samples: Samples, pieces: [Piece]) -> Bool {
  walked = bows(samples, pieces)
  ruled_steps(samples).all(at => walked[at] <= 1.0 + 1e-9)
}

// Returns the first sample of each rest that has a pin, other than at the stroke's ends.
pub fn pinned_joins(samples: Samples) -> List<Size> {
  var joins = List<Size>(), first = 0
  for index in 1..samples.size {
    if samples[index].point == samples[first].point { continue }
    if first > 0 and samples[first..index].any(sample => sample.is_pinned) { joins.push(first) }
    first = index
  }

  joins
}

// Returns how far the farthest sample is from the middle of their bounding box.
pub fn spread(samples: Samples) -> F64 {
  (xs, ys) = (samples.map(s => s.point.x).sorted(), samples.map(s => s.point.y).sorted())
  middle = vec2(xs[0] + xs[xs.size - 1], ys[0] + ys[ys.size - 1]) / 2.0
  samples.map(sample => (sample.point - middle).length()).max() else panic("there's a sample")
}

// Finds a point on a curve by de Casteljau's construction.
pub fn de_casteljau(controls: [Point], t: F64) -> Point {
  var points = copy controls
  while points.size > 1 {
    points = List.filled_by(points.size - 1, i => points[i].mix(points[i + 1], t))
  }

  points[0]
}

// Returns the largest error and the mean, given each piece's four points. The samples have to be
// distinct, since a piece's end is all that says which samples it stands for.
pub fn walked_errors(samples: Samples, pieces: [List<Point>]) -> (F64, F64) {
  var distances: List<F64> = [0.0]
  for controls in pieces {
    line = List.filled_by(1001, step => de_casteljau(controls, F64(step) / 1000.0))
    for sample in samples[distances.size..] {
      distances.push(distance_to_polyline(sample.point, line))
      if sample.point == controls[3] { break }
    }
  }

  (distances.max() else panic("there's a sample"), distances.sum() / F64(samples.size))
}

fn distance_to_polyline(point: Point, line: [Point]) -> F64 {
  var nearest = F64.infinity()
  for k in 1..line.size {
    way = line[k] - line[k - 1]
    share = ((point - line[k - 1]).dot(way) / way.length_squared()).clamp(0.0, 1.0)
    nearest = min(nearest, (line[k - 1] + way * share - point).length())
  }

  nearest
}
