// The errors are measured at the samples, so they don't show what a curve does between them. The
// report warns of that, and the choice of the finished curve asks here what it would warn of.
import ./curve { Piece }
import ./ruled
import ./stroke { Sample }
import ./swing

// Returns the first sample of each step where the pieces may swing wide or leave a ruled line.
pub fn steps(samples: [Sample], tolerance: F64, pieces: [Piece], lines: Set<Int>) -> List<Int> {
  var found = List<Int>()
  for piece in pieces {
    for at in piece.first..piece.last {
      if swing.swings_wide_on_step(samples, tolerance, piece, at)
          or (lines.has(at) and ruled.is_bent(samples, tolerance, piece, at)) {
        found.push(at)
      }
    }
  }

  found
}
