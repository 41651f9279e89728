// The old C module, in legacy/. fitter.c answers the port.
import ./curve { Piece }
import ./stroke { Point, Sample, Tolerance }

// `xy` has x and then y for each point, since a flat list crosses to C much faster than records do.
pub port Fitter {
  // Fits one curve with these unit directions at its ends, or returns none if it misses a point.
  fit_run(xy: [F64], leaving: Point, arriving: Point, tolerance: F64) readonly -> Piece?
    require xy.size >= 2

  // Splits at the worst point until every run fits.
  fit_stroke(xy: [F64], tolerance: F64) readonly -> List<Piece>
    require xy.size >= 2
}

pub fn coordinates(samples: [Sample]) -> List<F64> {
  samples.flat_map(sample => [sample.point.x, sample.point.y])
}

// Returns the old module's fit, unchecked.
pub fn old_pieces(samples: [Sample], tolerance: Tolerance) -> List<Piece> {
  Fitter.fit_stroke(coordinates(samples), tolerance)
}
