import ./fitter { Fitter }
import ./refit { Refit }
import ./stroke { Point }
import ./testing/cubics { grid_cubic }
import ./testing/pen_strokes { in_bursts, through }
import ./testing/reports { has_warning }
import ./testing/slow_models { keeps_lines }

test "a light search is for more than 16 shared lines, and has no second try past 250 spots" {
  (shared_lines, spot_count, expected) =
    each((16, 251, "usual"), (17, 250, "light usual"), (17, 251, "light"))

  // The first line in each of the two pieces shares it with no earlier one.
  curve = grid_cubic([(0, 0); 4])
  bent = [(0, 10), (10, 100)].map(((first, last)) => Piece { first, last, curve, places: [] })
  lines = Set.of(List.filled_by(shared_lines + 2, k => Int(2 * k)))
  expect for_straightening(bent, lines, spot_count).map(effort => effort.name).join(" ") == expected
}

// Counts the samples that the fitter is given, and 100 more for each call. Time goes with that.
shared type Meter { work: Int = 0 }

Meter is Fitter {
  fn fit_run(edit self, xy: [F64], leaving: Point, arriving: Point, tolerance: F64) -> Piece? {
    @work += 100 + xy.size / 2
    Fitter.fit_run(xy, leaving, arriving, tolerance)
  }

  forward fit_stroke
}

const work_per_sample = 60_000  // This is about 0.6 s for each 1,000 samples.

test "a hook after a run of close pairs is quick, straight and four pieces" with Fitter = Meter {} {
  samples = through(
    List.filled_by(300, i => (F64(25 * (i / 2) + i % 2), 0.0))
      + [(3750.0, 9.0), (4050.0, 9.0), (4050.0, 0.0)]
  )

  refit = Refit(samples, 1.0)
  expect refit.fit.pieces.size <= 4 and keeps_lines(samples, refit.fit.pieces)
  expect Fitter.work <= work_per_sample * samples.size
}

test "any stroke with many ruled lines is quick and straight" with Fitter = Meter {} {
  set_time_limit(120s)
  samples = in_bursts(each(0..8), 120)
  refit = Refit(samples, 1.0)
  expect keeps_lines(samples, refit.fit.pieces) and not has_warning(refit)
  expect Fitter.work <= work_per_sample * samples.size
}
