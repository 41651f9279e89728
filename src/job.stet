// A stroke to be fitted, with all that's known about it before any curve is searched for.
import ./corners
import ./curve { Piece }
import ./fit { is_valid }
import ./fitter
import ./ruled
import ./stroke { Samples, Tolerance, is_too_fine }
import ./trail { Trail }
import ./warning

// An index counts samples, unless its name says that it counts the trail's spots.
pub data Job {
  samples: Samples,
  tolerance: Tolerance,
  trail: Trail,
  corner_spots: List<Int>,  // The corners that were detected at turns, sharpest first.
  lines: Set<Int>,          // The sample that each ruled line starts from.
  old_pieces: List<Piece>,  // The old fit, which may not be valid.
  limit: Int?,              // The limit on pieces. Only a valid old fit sets one.
}

pub fn Job.new(samples: Samples, tolerance: Tolerance) -> Job {
  trail = Trail(samples)
  old_pieces = old_fit(samples, trail, tolerance)
  limit: Int? = if is_valid(samples, tolerance, old_pieces) { old_pieces.size } else { none }
  corner_spots = corners.detect(trail, tolerance)

  // A tolerance that's too fine, which the command refuses, would take rounding for a bend.
  lines: Set<Int> = if is_too_fine(samples, tolerance) {
    Set()
  } else {
    ruled.lines(samples, tolerance)
  }

  Job { samples, tolerance, trail, corner_spots, lines, old_pieces, limit }
}

// Returns a stretch as a stroke of its own, which counts its samples from `first`. It's held to its
// own old pieces, and to the lines that are ruled in the whole stroke.
pub fn Job.stretch(self, first: Size, last: Size) -> Job {
  samples: Samples = copy @samples[first..last + 1]
  trail = Trail(samples)
  corner_spots = corners.detect(trail, @tolerance)
  starts = List.filled_by(last - first, at => Int(at)).filter(at => @lines.has(first + at))
  old_pieces = curve.pieces_between(@old_pieces, first, last).map(piece => piece.shifted(-first))
  limit = old_pieces.size
  Job {
    samples,
    tolerance: @tolerance,
    trail,
    corner_spots,
    lines: Set.of(starts),
    old_pieces,
    limit,
  }
}

pub fn Job.bends_a_line(self, pieces: [Piece]) -> Bool {
  pieces.any(piece => ruled.bends_any(@samples, @tolerance, piece, @lines))
}

pub fn Job.gets_a_warning(self, pieces: [Piece]) -> Bool {
  not warning.steps(@samples, @tolerance, pieces, @lines).is_empty()
}

// The old module knows nothing of pins, so it's given each stretch between them in turn.
fn old_fit(samples: Samples, trail: Trail, tolerance: Tolerance) -> List<Piece> {
  trail.stretches().flat_map(span => {
    (first, last) = trail.sample_range(span)
    fitter.old_pieces(samples[first..last + 1], tolerance).map(piece => piece.shifted(first))
  })
}
