// Ruled lines in the finished curve. ruled.tests has the tests of which steps are ruled.
import ./choice { whole_curve }
import ./corners
import ./fitter { Fitter }
import ./job { Job }
import ./proposal { usual_curve }
import ./refit { Refit }
import ./swing
import ./testing/pen_strokes { hard_line, line_between_runs, pinned, with_jumps }
import ./testing/reports { has_warning }
import ./testing/slow_models { bows, keeps_lines, pinned_joins, ruled_steps }
import ./trail { Trail }

test "a line that's ruled between two freehand runs stays straight" {
  samples = line_between_runs()
  refit = Refit(samples, 1.0)
  expect bows(samples, refit.fit.pieces)[2] <= 1.0
  expect refit.fit.pieces.size <= 3 and not has_warning(refit)
}

// Pins at the lines' ends show that there's room, and so does an old fit with no warning.
test "every ruled line is straight wherever the limit on pieces is known to allow it" {
  set_time_limit(120s)
  var with_room = 0
  for seed in 0..300 {
    samples = with_jumps(seed)
    refit = Refit(samples, 1.0)
    expect refit.is_old_valid() and refit.fit.pieces.size <= refit.old_pieces.size

    ends = ruled_steps(samples).flat_map(at => [u8(at), u8(at + 1)])
    swings_wide = refit.old_pieces.any(piece => swing.swings_wide(samples, 1.0, piece))
    if Refit(pinned(samples, ends), 1.0).fit.pieces.size <= refit.old_pieces.size
        or (keeps_lines(samples, refit.old_pieces) and not swings_wide) {
      with_room += 1
      expect keeps_lines(samples, refit.fit.pieces)
    }
  }

  expect with_room >= 100
}

test "with no valid old fit, every ruled line is straight" {
  samples = with_jumps(each(0..100))
  Fitter.fit_stroke.answer_next([])
  refit = Refit(samples, 1.0)
  expect not refit.is_old_valid()
  expect keeps_lines(samples, refit.fit.pieces) and not has_warning(refit)
}

test "a corner at a ruled line's end is counted once as detected and kept, and no other is new" {
  var new_corners = 0
  for seed in 0..150 {
    samples = with_jumps(seed)
    (refit, trail) = (Refit(samples, 1.0), Trail(samples))
    turns = trail.first_samples_of(corners.detect(trail, 1.0)).keys()
    ends = ruled_steps(samples).flat_map(at => [samples[at].point, samples[at + 1].point])
    expect refit.detected[..turns.size] == turns
    for corner in refit.detected[turns.size..] {
      expect ends.has(samples[corner].point) and not turns.has(corner)
      expect refit.fit.corners.has(corner)
      new_corners += 1
    }

    var marked = List<Size>()
    for k, piece in refit.fit.pieces {
      if refit.fit.ends_in_corner(k) { marked.push(piece.last) }
    }

    expect marked == (pinned_joins(samples) + refit.fit.corners.keys()).sorted()
  }

  expect new_corners >= 50
}

test "where no bent stretch can be straightened, the curve is the one that ignores the lines" {
  var bent = 0
  for seed in 0..150 {
    samples = with_jumps(seed)
    (refit, job) = (Refit(samples, 1.0), Job(samples, 1.0))
    if keeps_lines(samples, refit.fit.pieces) { continue }

    usual = whole_curve(Job { ..job, lines: Set() }).pieces
    (before, after) = (bows(samples, usual), bows(samples, refit.fit.pieces))
    is_mended = job.trail.stretches().any(span => {
      (first, last) = job.trail.sample_range(span)
      lines = ruled_steps(samples).filter(at => first <= at < last)
      lines.any(at => before[at] > 1.0) and lines.all(at => after[at] <= 1.0)
    })

    if is_mended { continue }
    bent += 1
    expect refit.fit.pieces == usual
  }

  expect bent > 0
}

test "the old fit is the result if only it keeps the ruled lines straight" {
  samples = hard_line()
  (refit, usual) = (Refit(samples, 1.0), usual_curve(Job(samples, 1.0)))
  expect usual is some(bent) and not keeps_lines(samples, bent.pieces)
  expect refit.fit.pieces == refit.old_pieces and keeps_lines(samples, refit.fit.pieces)
}
