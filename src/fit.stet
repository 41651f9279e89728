// A finished curve. Nothing can be proved about the C that proposes its pieces, so they're checked
// here, and the claims say that no Fit can skip the check.
import ./curve { Piece }
import ./smooth { is_smooth_join }
import ./stroke { Point, Sample, Samples, Tolerance }

pub type Fit {
  pub readonly samples: Samples,
  pub readonly tolerance: Tolerance,
  pub readonly pieces: List<Piece>,
  pub readonly corners: Set<Size>,  // The samples of its corners, other than the pinned ones.
  pub readonly may_kink: Bool,      // Whether its other joins are excused from being smooth.
}
  claim @pieces.size > 0

  // The pieces take the samples in turn, and each passes its own in order.
  claim @pieces[0].first == 0 and @pieces[@pieces.size - 1].last == @samples.size - 1
  claim every k in 1..@pieces.size { @pieces[k - 1].last == @pieces[k].first }
  claim every piece in @pieces { follows_in_order(piece, @samples, @tolerance) }

  // Every sample is within the tolerance of a point on the curve.
  claim every index, sample in @samples {
    any piece in @pieces { passes_near(piece, index, sample.point, @tolerance) }
  }

  // The stroke's ends are kept exactly.
  claim @pieces[0].curve.start == @samples[0].point
  claim @pieces[@pieces.size - 1].curve.end == @samples[@samples.size - 1].point

  // So is each pinned corner.
  claim every sample in @samples {
    if sample.is_pinned {
      any piece in @pieces { has_end_at(piece, sample.point) }
    }
  }

  // Neighboring pieces share an endpoint.
  claim every k in 1..@pieces.size { @pieces[k - 1].curve.end == @pieces[k].curve.start }

  // They meet smoothly, except at a corner or a pin, or if the whole fit is excused.
  claim every k in 1..@pieces.size {
    @may_kink
      or is_smooth_join(@pieces[k - 1].curve, @pieces[k].curve)
      or is_corner(@samples, @corners, @pieces[k].first)
  }

  // Each of its corners is a join.
  claim every corner in @corners {
    any k in 1..@pieces.size { @pieces[k].first == corner }
  }

spec fn follows_in_order(piece: Piece, samples: [Sample], tolerance: F64) -> Bool {
  piece.first <= piece.last < samples.size
    and piece.places.size == piece.last - piece.first + 1
    and (every i in 1..piece.places.size { piece.places[i - 1] <= piece.places[i] })
    and every index in piece.first..=piece.last {
      passes_near(piece, index, samples[index].point, tolerance)
    }
}

pub spec fn passes_near(piece: Piece, index: Int, point: Point, tolerance: F64) -> Bool {
  piece.places.get(index - piece.first) is some(t)
    and 0.0 <= t <= 1.0
    and (piece.curve.at(t) - point).length() <= tolerance
}

spec fn has_end_at(piece: Piece, point: Point) -> Bool {
  piece.curve.start == point or piece.curve.end == point
}

// Returns none unless the pieces keep all of a Fit's rules.
pub fn Fit.checked(
  take samples: Samples,
  tolerance: Tolerance,
  take pieces: List<Piece>,
  take corners: Set<Size>,
  may_kink: Bool = false,
) -> Fit? {
  claim (result is not none)
    == old (is_valid(samples, tolerance, pieces)
      and has_right_joins(samples, pieces, corners, may_kink))

  claim if result is some(fit) {
    identical(fit.samples, old samples)
      and identical(fit.tolerance, tolerance)
      and identical(fit.pieces, old pieces)
      and identical(fit.corners, old corners)
      and fit.may_kink == may_kink
  }

  if not is_valid(samples, tolerance, pieces) { return none }
  if not has_right_joins(samples, pieces, corners, may_kink) { return none }
  Fit { samples, tolerance, pieces, corners, may_kink }
}

// Whether a piece is followed by one that may set off in another direction.
pub fn Fit.ends_in_corner(self, index: Size) -> Bool {
  next = @pieces.get(index + 1) else return false
  is_corner(@samples, @corners, next.first) or not is_smooth_join(@pieces[index].curve, next.curve)
}

// Whether the pieces turn at a join that's neither pinned nor one of these corners.
pub fn has_kink(samples: [Sample], pieces: [Piece], corners: Set<Size> = Set()) -> Bool {
  any k in 1..pieces.size {
    not is_smooth_join(pieces[k - 1].curve, pieces[k].curve)
      and not is_corner(samples, corners, pieces[k].first)
  }
}

fn has_right_joins(samples: [Sample], pieces: [Piece], corners: Set<Size>, may_kink: Bool) -> Bool {
  are_joins(corners, pieces) and (may_kink or not has_kink(samples, pieces, corners))
}

fn are_joins(corners: Set<Size>, pieces: [Piece]) -> Bool {
  claim if result {
    every corner in corners {
      any k in 1..pieces.size { pieces[k].first == corner }
    }
  }

  var joins = Set<Size>()
  for done in 1..pieces.size {
    invariant every join in joins {
      any k in 1..pieces.size { pieces[k].first == join }
    }

    joins.add(pieces[done].first)
  }

  corners.all(corner => joins.has(corner))
}

// Where the pen rested, the join is on the first sample, and the pin may be on a later one.
fn is_corner(samples: [Sample], corners: Set<Size>, at: Size) -> Bool {
  claim if result {
    corners.has(at)
      or any sample in samples { sample.is_pinned and sample.point == samples[at].point }
  }

  for index in at..samples.size {
    if samples[index].point != samples[at].point { break }
    if samples[index].is_pinned { return true }
  }

  corners.has(at)
}

// This is all that's asked of an old fit, so it leaves out how the pieces meet.
pub fn is_valid(samples: [Sample], tolerance: F64, pieces: [Piece]) -> Bool {
  is_chain(samples, pieces) and pieces.all(piece => is_faithful(samples, tolerance, piece))
}

// Whether each piece takes over at the sample where the last one stopped, from end to end.
fn is_chain(samples: [Sample], pieces: [Piece]) -> Bool {
  claim if result {
    pieces.size > 0
      and pieces[0].first == 0
      and pieces[pieces.size - 1].last == samples.size - 1
      and every k in 1..pieces.size { pieces[k - 1].last == pieces[k].first }
  }

  claim if result {
    every index in 0..samples.size {
      any piece in pieces { piece.first <= index <= piece.last }
    }
  }

  var reached = 0
  for done, piece in pieces {
    invariant done == 0 or pieces[0].first == 0
    invariant reached == if done == 0 { 0 } else { pieces[done - 1].last }

    if piece.first != reached { return false }
    reached = piece.last
  }

  pieces.size > 0 and reached == samples.size - 1
}

// Whether a piece runs exactly from its first sample to its last, passes near each of its samples
// in order, and has no pin but at its ends.
pub fn is_faithful(samples: [Sample], tolerance: F64, piece: Piece) -> Bool {
  claim if result {
    piece.first <= piece.last < samples.size
      and piece.curve.start == samples[piece.first].point
      and piece.curve.end == samples[piece.last].point
  }

  claim if result { follows_in_order(piece, samples, tolerance) }

  claim if result {
    every index in piece.first..=piece.last {
      if samples[index].is_pinned { has_end_at(piece, samples[index].point) }
    }
  }

  if not (piece.first <= piece.last < samples.size) { return false }
  if piece.places.size != piece.last - piece.first + 1 { return false }

  curve = piece.curve
  if curve.start != samples[piece.first].point { return false }
  if curve.end != samples[piece.last].point { return false }

  var previous = 0.0
  for offset, t in piece.places {
    invariant offset == 0 or identical(previous, piece.places[offset - 1])

    sample = samples[piece.first + offset]
    is_near = 0.0 <= t <= 1.0 and (curve.at(t) - sample.point).length() <= tolerance
    if not is_near or t < previous { return false }
    if sample.is_pinned and sample.point != curve.start and sample.point != curve.end {
      return false
    }

    previous = t
  }

  true
}
