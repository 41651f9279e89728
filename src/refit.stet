// Fits a stroke both ways, and checks the finished curve.
import ./choice
import ./curve { Piece }
import ./fit { Fit, is_valid }
import ./fitter { Fitter }
import ./job { Job }
import ./stroke { Samples, Tolerance }

pub type Refit {
  pub readonly fit: Fit,
  pub readonly old_pieces: List<Piece>,
  pub readonly detected: List<Size>,  // The samples of the corners that were detected.
}
  // The result never has more pieces than a valid old fit.
  claim if is_valid(@fit.samples, @fit.tolerance, @old_pieces) {
    @fit.pieces.size <= @old_pieces.size
  }

  // It has no corners of its own making.
  claim every corner in @fit.corners { @detected.has(corner) }

  // Only the old fit may have a kink anywhere else.
  claim if @fit.may_kink { @fit.pieces == @old_pieces }

pub fn Refit.new(samples: Samples, tolerance: Tolerance) -> Refit {
  claim identical(result.fit.samples, samples) and identical(result.fit.tolerance, tolerance)

  // A tighter tolerance would give the old fit more pieces, and so loosen the limit on the new one.
  claim before Fitter.fit_stroke(_, asked) { identical(asked, F64(tolerance)) }

  job = Job(samples, tolerance)
  chosen = choice.finished_curve(job)
  detected = job.trail.first_samples_of(job.corner_spots).union(chosen.corners).keys()
  may_kink = chosen.pieces == job.old_pieces
  fit = Fit.checked(take job.samples, tolerance, chosen.pieces, chosen.corners, may_kink)
    else panic(
      "each piece has been checked, and the fitter keeps to the directions that it's given"
    )

  Refit { fit, old_pieces: job.old_pieces, detected }
}

pub fn Refit.is_old_valid(self) -> Bool { is_valid(@fit.samples, @fit.tolerance, @old_pieces) }
