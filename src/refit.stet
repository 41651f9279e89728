// Fits a stroke both ways, and settles on the finished curve.
part stretches

import ./corners
import ./curve { Piece }
import ./effort { Effort, for_straightening }
import ./fit { Fit, has_kink, is_valid }
import ./fitter { Fitter }
import ./ruled
import ./search
import ./smooth { is_smooth_join }
import ./stroke { Samples, Tolerance }
import ./swing
import ./tap
import ./trail { Trail }
import ./warning

pub type Refit {
  pub readonly fit: Fit,
  pub readonly old_pieces: List<Piece>,
  pub readonly detected: List<Size>,  // The samples of the corners that were detected.
}
  // The result never has more pieces than a valid old fit.
  claim if is_valid(@fit.samples, @fit.tolerance, @old_pieces) {
    @fit.pieces.size <= @old_pieces.size
  }

  // It has no corners of its own making.
  claim every corner in @fit.corners { @detected.has(corner) }

  // Only the old fit may have a kink anywhere else.
  claim if @fit.may_kink { @fit.pieces == @old_pieces }

// Pieces, and the samples where they keep a detected corner or turn at an end of a ruled line.
data Proposal { pieces: List<Piece>, corners: Set<Size> = Set() }

pub fn Refit.new(samples: Samples, tolerance: Tolerance) -> Refit {
  claim identical(result.fit.samples, samples) and identical(result.fit.tolerance, tolerance)

  // A tighter tolerance would give the old fit more pieces, and so loosen the limit on the new one.
  claim before Fitter.fit_stroke(_, asked) { identical(asked, F64(tolerance)) }

  trail = Trail(samples)
  old_pieces = old_fit(samples, trail, tolerance)
  budget: Int? = if is_valid(samples, tolerance, old_pieces) { old_pieces.size } else { none }
  corner_spots = corners.detect(trail, tolerance)

  // A tolerance that's too fine, which the command refuses, would take rounding for a bend.
  lines: Set<Int> = if stroke.is_too_fine(samples, tolerance) {
    Set()
  } else {
    ruled.lines(samples, tolerance)
  }

  var proposal = propose(budget, samples, trail, tolerance, old_pieces, corner_spots, lines)
  proposal = straightened_between_pins(samples, trail, tolerance, old_pieces, lines, proposal)
  if tap.find_middle(samples, tolerance) is some(middle) {
    // Rounding may take this piece too far from a sample that's only just close enough.
    dot = tap.piece(trail, middle)
    if proposal.pieces.size > 1 and is_valid(samples, tolerance, [dot]) {
      proposal = Proposal { pieces: [dot] }
    }
  } else if budget is not none and is_old_better(samples, tolerance, old_pieces, lines, proposal) {
    proposal = Proposal { pieces: old_pieces }
  }

  turns = Set.of(corner_spots.map(spot => trail.first_sample(spot)))
  detected = turns.union(proposal.corners).keys()
  may_kink = proposal.pieces == old_pieces
  fit = Fit.checked(samples, tolerance, proposal.pieces, proposal.corners, may_kink) else panic(
    "each piece has been checked, and the fitter keeps to the directions that it's given"
  )

  Refit { fit, old_pieces, detected }
}

pub fn Refit.is_old_valid(self) -> Bool { is_valid(@fit.samples, @fit.tolerance, @old_pieces) }

// `lines` has the samples that the ruled lines start from.
fn propose(
  budget: Int?,
  samples: Samples,
  trail: Trail,
  tolerance: Tolerance,
  old_pieces: [Piece],
  corner_spots: [Int],
  lines: Set<Int>,
) -> Proposal {
  claim if budget == old_pieces.size { result.pieces.size <= old_pieces.size }

  // The search tries only some headings, so now and then the old rule is luckier.
  usual = search_within(budget, trail, tolerance, corner_spots)
    else Proposal { pieces: last_resort(samples, trail, tolerance, old_pieces) }

  // If that bends a ruled line, it's the result only if no straight one is found within the budget.
  if not bends_a_line(samples, tolerance, usual.pieces, lines) { return usual }
  straightened(budget, trail, tolerance, corner_spots, lines, usual.pieces)
    else old_fit_unless_warned(samples, tolerance, old_pieces, lines)
    else usual
}

// The old module knows nothing of pins, so it's given each stretch between them in turn.
fn old_fit(samples: Samples, trail: Trail, tolerance: Tolerance) -> List<Piece> {
  trail.stretches().flat_map(span => {
    (first, last) = trail.sample_range(span)
    fitter.old_pieces(samples[first..last + 1], tolerance).map(piece => piece.shifted(first))
  })
}

// Searches for a curve that keeps to the ruled lines, in place of one that's bent.
fn straightened(
  budget: Int?,
  trail: Trail,
  tolerance: Tolerance,
  detected: [Int],
  lines: Set<Int>,
  bent: [Piece],
) -> Proposal? {
  claim if result is some(proposal) and budget is some(most) { proposal.pieces.size <= most }

  line_spots = Set.of(lines.map(at => trail.spot_of(at)))
  for effort in for_straightening(bent, lines, trail.spots.size) {
    found = search_within(budget, trail, tolerance, detected, line_spots, effort)
    if found is not none { return found }
  }

  none
}

// Searches with every corner. If that takes more pieces than the budget, it gives up the bluntest
// corners, twice as many each time, and then halves its way back to where one more is too many.
// Returns none if giving up all of them isn't enough.
fn search_within(
  budget: Int?,
  trail: Trail,
  tolerance: Tolerance,
  detected: [Int],
  lines: Set<Int> = Set(),
  effort: Effort = :usual,
) -> Proposal? {
  claim if result is some(proposal) and budget is some(most) { proposal.pieces.size <= most }
  claim if budget is none { result is not none }

  var best: Proposal? = none, kept = detected.size, best_kept = 0, too_many = detected.size + 1
  loop {
    pieces = searched(trail, tolerance, detected[..kept], effort, lines)
    extra = if budget is some(most) { pieces.size - most } else { 0 }
    if extra > 0 {
      too_many = kept
    } else {
      turns = Set.of(detected[..kept].map(spot => trail.first_sample(spot)))
      best = Proposal { pieces, corners: turns.union(line_corners(trail, lines, pieces)) }
      best_kept = kept
    }

    if best is not none {
      if best_kept + 1 == too_many { return best }
      kept = (best_kept + too_many) / 2
    } else {
      if kept == 0 { return none }
      given_up = detected.size - kept
      least = match effort.giving_up {
        :one_at_first => 1
        :one_for_each_extra_piece => extra
      }

      kept = max(kept - max(given_up, least), 0)
    }
  }
}

// Settles for a valid old fit, unless it swings wide and a thorough search can match it.
fn last_resort(
  samples: Samples,
  trail: Trail,
  tolerance: Tolerance,
  old_pieces: [Piece],
) -> List<Piece> {
  claim result.size <= old_pieces.size

  if old_pieces.any(piece => swing.swings_wide(samples, tolerance, piece)) {
    pieces = searched(trail, tolerance, [], :thorough, Set())
    if pieces.size <= old_pieces.size { return pieces }
  }

  old_pieces
}

// Settles for a valid old fit, unless it bends a ruled line or swings wide.
fn old_fit_unless_warned(
  samples: Samples,
  tolerance: Tolerance,
  old_pieces: [Piece],
  lines: Set<Int>,
) -> Proposal? {
  if gets_a_warning(samples, tolerance, old_pieces, lines) { return none }
  Proposal { pieces: old_pieces }
}

// Whether a proposal gains nothing on a sound old fit, and strays farther by more than the
// tolerance. Straying can't be measured to a tolerance that's too fine.
fn is_old_better(
  samples: Samples,
  tolerance: Tolerance,
  old_pieces: [Piece],
  lines: Set<Int>,
  proposal: Proposal,
) -> Bool {
  if proposal.pieces.size < old_pieces.size or proposal.pieces == old_pieces { return false }
  if not proposal.corners.is_empty() { return false }
  if has_kink(samples, old_pieces) or stroke.is_too_fine(samples, tolerance) { return false }
  if gets_a_warning(samples, tolerance, old_pieces, lines) { return false }

  swing.straying(samples, tolerance, proposal.pieces)
    > swing.straying(samples, tolerance, old_pieces) + tolerance
}

fn gets_a_warning(
  samples: Samples,
  tolerance: Tolerance,
  pieces: [Piece],
  lines: Set<Int>,
) -> Bool {
  not warning.steps(samples, tolerance, pieces, lines).is_empty()
}

fn bends_a_line(samples: Samples, tolerance: Tolerance, pieces: [Piece], lines: Set<Int>) -> Bool {
  pieces.any(piece => ruled.bends_any(samples, tolerance, piece, lines))
}

// Returns the samples where the pieces turn at an end of a ruled line, other than the pinned ones.
fn line_corners(trail: Trail, lines: Set<Int>, pieces: [Piece]) -> Set<Size> {
  spots = lines.keys().flat_map(start => [start, start + 1])
  ends = Set.of(spots.filter(at => not trail.spots[at].is_pinned).map(at => trail.first_sample(at)))

  var found = Set<Size>()
  for k in 1..pieces.size {
    if ends.has(pieces[k].first) and not is_smooth_join(pieces[k - 1].curve, pieces[k].curve) {
      found.add(pieces[k].first)
    }
  }

  found
}

fn searched(
  trail: Trail,
  tolerance: Tolerance,
  corner_spots: [Int],
  effort: Effort,
  lines: Set<Int>,
) -> List<Piece> {
  trail.spans(Set.of(corner_spots))
    .flat_map(span => search.fewest_pieces(trail, span, tolerance, effort, lines))
    .map(piece => trail.over_samples(piece))
}
