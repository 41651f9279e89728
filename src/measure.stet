// Measures a fit's errors from its curves alone. It uses neither the fitter's own errors nor the
// places that the fitter gave the samples, so the old fit and the new are judged alike.
import ./curve { Cubic, Piece }
import ./stroke { Point, Samples }

pub data Errors { largest: F64, mean: F64 }

// A sample's error is its distance from the piece that stands for it. The pieces needn't be valid,
// and a sample that they leave out has an infinite error.
pub fn distances(samples: Samples, pieces: [Piece]) -> List<F64> {
  var found = List.filled(samples.size, F64.infinity())
  for piece in pieces {
    for index in piece.first..min(piece.last + 1, samples.size) {
      distance = distance_to(piece.curve, samples[index].point)
      found[index] = found[index].min_ignoring_nan(distance)
    }
  }

  found
}

pub fn errors(all_distances: [F64]) -> Errors {
  var largest = 0.0, total = 0.0
  for distance in all_distances {
    largest = max(largest, distance)
    total += distance
  }

  Errors { largest, mean: total / F64(all_distances.size) }
}

// Far from 0, a polynomial's large terms cancel and leave little but rounding. So each half of the
// curve is measured from its own end.
fn distance_to(curve: Cubic, point: Point) -> F64 {
  min(distance_to_first_half(curve, point), distance_to_first_half(curve.reversed(), point))
}

// The nearest point is an end of that half, or a place where the squared distance stops falling.
fn distance_to_first_half(curve: Cubic, point: Point) -> F64 {
  var nearest = min((curve.start - point).length(), (curve.at(0.5) - point).length())
  for t in sign_changes(slope_of_distance(curve, point)) {
    nearest = min(nearest, (curve.at(t) - point).length())
  }

  nearest
}

// Returns (curve(t) - point) · curve'(t) as a polynomial's coefficients, with the constant first.
fn slope_of_distance(curve: Cubic, point: Point) -> [F64; 6] {
  first_leg = curve.start_handle - curve.start
  middle_leg = curve.end_handle - curve.start_handle
  last_leg = curve.end - curve.end_handle
  offset = [
    curve.start - point,
    first_leg * 3.0,
    (middle_leg - first_leg) * 3.0,
    last_leg - middle_leg * 2.0 + first_leg,
  ]

  var product = [0.0; 6]
  for i in 0..4 {
    for j in 1..4 { product[i + j - 1] += F64(j) * offset[i].dot(offset[j]) }
  }

  product
}

// Returns where a polynomial changes sign between 0 and 0.5, in order. It can do so only once
// between two of its turning points, so none is missed, however close together they are.
fn sign_changes(polynomial: [F64]) -> List<F64> {
  if polynomial.size < 2 { return [] }

  derivative = List.filled_by(polynomial.size - 1, i => F64(i + 1) * polynomial[i + 1])
  var roots = List<F64>(), low = 0.0
  for high in sign_changes(derivative) + [0.5] {
    if is_negative_at(polynomial, low) != is_negative_at(polynomial, high) {
      roots.push(bisect(polynomial, low, high))
    }

    low = high
  }

  roots
}

fn bisect(polynomial: [F64], from: F64, to: F64) -> F64 {
  starts_negative = is_negative_at(polynomial, from)
  var low = from, high = to
  while high - low > F64.epsilon() {
    middle = (low + high) / 2.0
    if is_negative_at(polynomial, middle) == starts_negative { low = middle } else { high = middle }
  }

  high
}

fn is_negative_at(polynomial: [F64], t: F64) -> Bool {
  var value = 0.0
  for coefficient in reverse polynomial { value = value * t + coefficient }
  value < 0.0
}
