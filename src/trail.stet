// The positions that the pen passed through. Where it rested, many samples are one spot of the
// trail, so neighbors always have a direction between them, and no piece is spent on standing
// still.
import vectors { vec2 }
import ./curve { Piece }
import ./fitter
import ./stroke { Point, Sample, Samples }

pub type Trail {
  pub readonly spots: List<Sample>,
  pub readonly xy: List<F64>,  // The spots' coordinates, as the fitter takes them.
  first_samples: List<Size>,   // Each spot's first sample, and then the number of samples.
}

// The spots from `first` to `last`. Nothing outside a span affects how it's fitted.
pub data Span { first: Size, last: Size } where first <= last

pub fn Trail.new(samples: Samples) -> Trail {
  var spots = List<Sample>(), first_samples = List<Size>()
  for index, sample in samples {
    if index > 0 and sample.point == samples[index - 1].point {
      if sample.is_pinned { spots[spots.size - 1].is_pinned = true }
    } else {
      spots.push(sample)
      first_samples.push(index)
    }
  }

  first_samples.push(samples.size)
  Trail { xy: fitter.coordinates(spots), spots, first_samples }
}

pub fn Trail.point(self, at: Int) -> Point { @spots[at].point }

pub fn Trail.first_samples_of(self, spots: [Int]) -> Set<Size> {
  Set.of(spots.map(at => @first_samples[at]))
}

pub fn Trail.spot_of(self, sample: Int) -> Int {
  @first_samples.partition_point(first => first <= sample) - 1
}

// A stretch runs from one pin, or end of the stroke, to the next.
pub fn Trail.stretches(self) -> List<Span> { @spans(Set()) }

// Cuts the trail at its pins, and at these other spots.
pub fn Trail.spans(self, cuts: Set<Int>) -> List<Span> {
  var spans = List<Span>(), first = 0
  for at in 1..@spots.size - 1 {
    if @spots[at].is_pinned or cuts.has(at) {
      spans.push(Span { first, last: at })
      first = at
    }
  }

  spans + [Span { first, last: @spots.size - 1 }]
}

// Returns the spot where the trail gets `distance` away from `from`, going toward the spot `limit`,
// or none if it doesn't. It takes doubling strides, since a trembling pen may linger for any time.
pub fn Trail.spot_at_distance(self, from: Int, limit: Int, distance: F64) -> Int? {
  (way, room) = ((limit - from).sign(), (limit - from).abs())
  var near = 0, far = min(1, room)
  while @gap(from, from + way * far) < distance {
    if far == room { return none }
    (near, far) = (far, min(2 * far, room))
  }

  while far - near > 1 {
    middle = (near + far) / 2
    if @gap(from, from + way * middle) < distance { near = middle } else { far = middle }
  }

  from + way * far
}

pub fn Trail.gap(self, from: Int, to: Int) -> F64 { (@point(to) - @point(from)).length() }

// This is a unit vector, or zero if the two spots coincide.
pub fn Trail.direction(self, from: Int, to: Int) -> Point {
  (@point(to) - @point(from)).normalize_or_zero()
}

// Estimates the unit direction of travel at a spot, from the trail about `reach` to each side.
pub fn Trail.heading(self, span: Span, at: Int, reach: F64) -> Point {
  estimate = if at == span.first {
    @one_sided_direction(at, span.last, reach)
  } else if at == span.last {
    -@one_sided_direction(at, span.first, reach)
  } else {
    @chord(at, span.last, reach) - @chord(at, span.first, reach)
  }

  // Where the pen turns straight back, no direction is better than another.
  estimate.normalize() else vec2(1.0, 0.0)
}

// On a bend, a chord leans away from the tangent, and one that's twice as long leans twice as far.
fn Trail.one_sided_direction(self, at: Int, limit: Int, reach: F64) -> Point {
  @chord(at, limit, reach) * 2.0 - @chord(at, limit, 2.0 * reach)
}

fn Trail.chord(self, at: Int, limit: Int, reach: F64) -> Point {
  @direction(at, @spot_at_distance(at, limit, reach) else limit)
}

// Returns a span's first and last samples. A rest at a join goes with the span after it.
pub fn Trail.sample_range(self, span: Span) -> (Size, Size) {
  is_final = span.last == @spots.size - 1
  last = if is_final { @first_samples[span.last + 1] - 1 } else { @first_samples[span.last] }
  (@first_samples[span.first], last)
}

// Turns a piece that counts spots into one that counts samples.
pub fn Trail.over_samples(self, piece: Piece) -> Piece {
  (first, last) = @sample_range(Span { first: piece.first, last: piece.last })

  var places = List<F64>()
  for offset, t in piece.places {
    places.grow_to(min(@first_samples[piece.first + offset + 1], last + 1) - first, t)
  }

  Piece { first, last, curve: piece.curve, places }
}
