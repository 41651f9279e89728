// Fits a stroke both ways, and settles on the finished curve.
import ./corners
import ./curve { Piece }
import ./fit { Fit, is_valid }
import ./fitter
import ./search
import ./stroke { Samples, Tolerance }
import ./trail { Trail }

pub type Refit {
  pub readonly fit: Fit,
  pub readonly old_pieces: List<Piece>,
  pub readonly corners: Corners,
}
  // The result never has more pieces than a valid old fit.
  claim if is_valid(@fit.samples, @fit.tolerance, @old_pieces) {
    @fit.pieces.size <= @old_pieces.size
  }

// How many corners were detected, and how many of those the fit has. `joins` has the samples where
// the fit may turn sharply, which are those corners and the pins.
pub data Corners { detected: Size, kept: Size, joins: Set<Size> }

// Pieces, and the detected corners at which they were cut.
data Proposal { pieces: List<Piece>, corners: List<Int> }

pub fn Refit.new(samples: Samples, tolerance: Tolerance) -> Refit {
  claim identical(result.fit.samples, samples) and identical(result.fit.tolerance, tolerance)

  trail = Trail(samples)
  old_pieces = old_fit(samples, trail, tolerance)
  budget: Int? = if is_valid(samples, tolerance, old_pieces) { old_pieces.size } else { none }
  detected = corners.detect(trail, tolerance)

  // The search tries only some headings, so now and then the old rule is luckier.
  proposal = search_within(budget, trail, tolerance, detected)
    else Proposal { pieces: old_pieces, corners: [] }

  fit = Fit.checked(samples, tolerance, proposal.pieces)
    else panic("the search checks each piece that it uses")

  joins = Set.of(trail.spans(Set.of(proposal.corners))[1..].map(span => trail.sample_range(span).0))
  Refit {
    fit,
    old_pieces,
    corners: Corners { detected: detected.size, kept: proposal.corners.size, joins },
  }
}

pub fn Refit.is_old_valid(self) -> Bool { is_valid(@fit.samples, @fit.tolerance, @old_pieces) }

// The old module knows nothing of pins, so it's given each stretch between them in turn.
fn old_fit(samples: Samples, trail: Trail, tolerance: Tolerance) -> List<Piece> {
  trail.spans(Set()).flat_map(span => {
    (first, last) = trail.sample_range(span)
    fitter.old_pieces(samples[first..last + 1], tolerance)
      .map(piece => Piece { ..piece, first: first + piece.first, last: first + piece.last })
  })
}

// Searches with every corner. If that takes more pieces than the budget, it gives up the bluntest
// corners, twice as many each time. Returns none if giving up all of them isn't enough.
fn search_within(budget: Int?, trail: Trail, tolerance: Tolerance, detected: [Int]) -> Proposal? {
  claim if result is some(proposal) and budget is some(most) { proposal.pieces.size <= most }
  claim if budget is none { result is not none }

  var given_up = 0
  loop {
    kept = detected[..detected.size - given_up]
    pieces = trail.spans(Set.of(kept))
      .flat_map(span => search.fewest_pieces(trail, span, tolerance))
      .map(piece => trail.over_samples(piece))

    is_too_many = budget is some(most) and pieces.size > most
    if not is_too_many { return Proposal { pieces, corners: kept } }
    if kept.is_empty() { return none }
    given_up = min(max(2 * given_up, 1), detected.size)
  }
}
