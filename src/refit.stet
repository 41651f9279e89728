// Fits a stroke both ways, and settles on the finished curve.
import ./curve { Piece }
import ./fit { Fit, is_valid }
import ./fitter
import ./search
import ./stroke { Samples, Tolerance }
import ./trail { Trail }

pub type Refit { pub readonly fit: Fit, pub readonly old_pieces: List<Piece> }
  // The result never has more pieces than a valid old fit.
  claim if is_valid(@fit.samples, @fit.tolerance, @old_pieces) {
    @fit.pieces.size <= @old_pieces.size
  }

pub fn Refit.new(samples: Samples, tolerance: Tolerance) -> Refit {
  claim identical(result.fit.samples, samples) and identical(result.fit.tolerance, tolerance)

  trail = Trail(samples)
  old_pieces = old_fit(samples, trail, tolerance)
  proposal = searched_fit(trail, tolerance)

  // The search tries only some headings, so now and then the old rule is luckier.
  keeps_old = proposal.size > old_pieces.size and is_valid(samples, tolerance, old_pieces)
  fit = Fit.checked(samples, tolerance, if keeps_old { old_pieces } else { proposal })
    else panic("the search checks each piece that it uses")

  Refit { fit, old_pieces }
}

pub fn Refit.is_old_valid(self) -> Bool { is_valid(@fit.samples, @fit.tolerance, @old_pieces) }

// The old module knows nothing of pins, so it's given each stretch between them in turn.
fn old_fit(samples: Samples, trail: Trail, tolerance: Tolerance) -> List<Piece> {
  trail.spans(Set()).flat_map(span => {
    (first, last) = trail.sample_range(span)
    fitter.old_pieces(samples[first..last + 1], tolerance)
      .map(piece => Piece { ..piece, first: first + piece.first, last: first + piece.last })
  })
}

fn searched_fit(trail: Trail, tolerance: Tolerance) -> List<Piece> {
  trail.spans(Set())
    .flat_map(span => search.fewest_pieces(trail, span, tolerance))
    .map(piece => trail.over_samples(piece))
}
