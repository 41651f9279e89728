// Cubic Bezier curves, and the pieces that a fit is made of.
import ./stroke { Point }

pub data Cubic { start: Point, start_handle: Point, end_handle: Point, end: Point }

// One curve, which stands for the samples from `first` to `last`. `places` has the parameter at
// which it passes each of them.
pub data Piece { first: Size, last: Size, curve: Cubic, places: List<F64> }

// In this form, 0 and 1 give the two ends with no rounding.
pub fn Cubic.at(self, t: F64) -> Point {
  s = 1.0 - t
  (@start * (s * s * s) + @start_handle * (3.0 * s * s * t))
    + (@end_handle * (3.0 * s * t * t) + @end * (t * t * t))
}

pub fn Cubic.velocity(self, t: F64) -> Point {
  s = 1.0 - t
  (@start_handle - @start) * (3.0 * s * s)
    + (@end_handle - @start_handle) * (6.0 * s * t)
    + (@end - @end_handle) * (3.0 * t * t)
}

pub fn Cubic.reversed(self) -> Cubic {
  Cubic { start: @end, start_handle: @end_handle, end_handle: @start_handle, end: @start }
}

// Returns the part between two parameters, as a curve of its own.
pub fn Cubic.part(self, from: F64, to: F64) -> Cubic {
  (start, end, third) = (@at(from), @at(to), (to - from) / 3.0)
  Cubic {
    start,
    start_handle: start + @velocity(from) * third,
    end_handle: end - @velocity(to) * third,
    end,
  }
}

// Returns the points where the curve ends, or turns back in x or in y. No other is farther out.
pub fn Cubic.extremes(self) -> List<Point> {
  (first, middle, last) = (@start_handle - @start, @end_handle - @start_handle, @end - @end_handle)
  turns = zeros(first.x, middle.x, last.x) + zeros(first.y, middle.y, last.y)

  // Unlike `at`, this gives exactly the same x or y all along a line that's upright or level.
  turns.map(t => {
    s = 1.0 - t
    @start
      + (first * (t * (3.0 * s + t * t)) + middle * (t * t * (3.0 * s + t)) + last * (t * t * t))
  }) + [@start, @end]
}

// Returns where the quadratic Bezier curve with these three values is 0, strictly between its ends.
fn zeros(first: F64, middle: F64, last: F64) -> List<F64> {
  (a, half_b) = (first - 2.0 * middle + last, middle - first)
  discriminant = middle * middle - first * last
  if discriminant < 0.0 { return [] }

  // This form still finds the one root when `a` is 0, or nearly. The other is then out of range.
  q = -(half_b + discriminant.sqrt().copysign(half_b))
  [q / a, first / q].filter(t => 0.0 < t < 1.0)
}

// Returns the part of a piece from where it passes the sample `at` to where it passes the next.
pub fn Piece.over_step(self, at: Int) -> Cubic {
  @curve.part(@places[at - @first], @places[at + 1 - @first])
}

// Returns the same piece, for samples that are numbered `offset` higher.
pub fn Piece.shifted(self, offset: Int) -> Piece {
  Piece { ..self, first: @first + offset, last: @last + offset }
}

// Returns the pieces from the sample `first` to the sample `last`, which both have to be at joins
// or ends.
pub fn pieces_between(pieces: [Piece], first: Size, last: Size) -> [Piece] {
  from = pieces.partition_point(piece => piece.first < first)
  to = pieces.partition_point(piece => piece.last <= last)
  pieces[from..to]
}
