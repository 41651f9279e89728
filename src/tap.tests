import ./choice { whole_curve }
import ./job { Job }
import ./measure
import ./refit { Refit }
import ./testing/pen_strokes { Scribble, moved, pinned, scribbled, through }
import ./testing/reports { has_warning }
import ./testing/slow_models { spread }

// Returns the pieces that the search settles on, for a stroke with no ruled line or corner.
fn searched_pieces(refit: Refit) -> List<Piece> {
  job = Job(refit.fit.samples, refit.fit.tolerance)
  whole_curve(Job { ..job, corner_spots: [], lines: Set() }).pieces
}

test "any tap is one piece with no warning, and that's the search's if it found one" (
  jots: Scribble,
) {
  (cell_size, offset) = (each(1.0, 0.1), each(0.0, 1e6))
  samples = moved(scribbled(jots, cell_size), vec2(offset, -offset))
  refit = Refit(samples, max(spread(samples), 0.01) * each(1.000001, 1.3))
  expect refit.fit.pieces.size == 1 and not has_warning(refit)
  expect measure.errors(measure.distances(samples, refit.fit.pieces)).largest <= refit.fit.tolerance

  found = searched_pieces(refit)
  expect found.size > 1 or refit.fit.pieces == found
}

test "a stroke with a pin, or a sample that's the whole tolerance from the middle, is no tap" {
  square = [(0.0, 0.0), (6.0, 8.0), (6.0, 0.0), (0.0, 8.0)]
  samples = through(List.filled_by(24, i => square[i % 4]))
  refit = each(Refit(samples, 5.0), Refit(pinned(samples, [0]), 5.01))
  expect refit.fit.pieces.size > 1 and refit.fit.pieces == searched_pieces(refit)
}

test "a tap that's within the tolerance by only its last digit still keeps the rules" (
  jots: Scribble,
) {
  samples = moved(scribbled(jots, 0.1), vec2(100.0, 100.0))
  tolerance = max(spread(samples), 0.01).nextafter(1.0)
  refit = Refit(samples, tolerance)
  expect refit.fit.pieces.size == 1 or refit.fit.pieces == searched_pieces(refit)
}
