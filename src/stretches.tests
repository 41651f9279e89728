import random
import ./fit { is_valid }
import ./fitter { Fitter }
import ./proposal { usual_curve }
import ./refit { Refit }
import ./stroke { Sample, Samples }
import ./testing/pen_strokes {
  bump, end_to_end, hard_line, line_then_staple, staple, through, with_jumps,
}
import ./testing/reports { has_warning, named_steps }
import ./testing/slow_models { bows, keeps_lines, ruled_steps }

test "a ruled line that can't be straightened doesn't bend one across a pin" {
  samples = line_then_staple()
  refit = Refit(samples, 1.0)
  expect bows(samples, refit.fit.pieces)[2] <= 1.0
  expect refit.fit.pieces.size <= 4 and named_steps(refit) == [8]
}

// A staple's one old piece can't keep its line straight, and a bump needs another stretch's spare
// piece to keep its corner.
fn tight_stretch(seed: Int) -> Samples {
  var rng = random.new(seed)
  match rng.below(5) {
    0 | 1 => staple()
    2 => bump()
    else => with_jumps(seed).map(sample => Sample { point: sample.point })
  }
}

test "a stretch between pins keeps its ruled lines straight if it does when it's run alone" {
  set_time_limit(120s)
  var beside_a_bent_line = 0
  for seed in 0..120 {
    stretches = List.filled_by(4, k => tight_stretch(4 * seed + k))
    samples = end_to_end(stretches)
    refit = Refit(samples, 1.0)
    expect refit.is_old_valid() and refit.fit.pieces.size <= refit.old_pieces.size

    walked = bows(samples, refit.fit.pieces)
    var first = 0
    for stretch in stretches {
      last = first + stretch.size - 1
      own: Samples = copy samples[first..last + 1]
      lines = ruled_steps(samples).filter(at => first <= at < last)
      if not lines.is_empty()
          and lines == ruled_steps(own).map(at => first + at)
          and keeps_lines(own, Refit(own, 1.0).fit.pieces) {
        expect lines.all(at => walked[at] <= 1.0 + 1e-9)
        if has_warning(refit) { beside_a_bent_line += 1 }
      }

      first = last
    }
  }

  expect beside_a_bent_line >= 10
}

test "a corner gives back the piece that another stretch needs for its ruled line" {
  ruled_run = through([(0.0, 0.0), (2.0, 4.0), (5.0, 7.0), (77.0, 140.0)])
  samples = end_to_end([bump(), ruled_run, staple()])
  (refit, usual) = (Refit(samples, 1.0), usual_curve(Job(samples, 1.0)))
  expect usual is some(bent) and bent.corners.has(2)
  expect not refit.fit.corners.has(2) and named_steps(refit) == [8]
}

test "a stretch isn't straightened with an old fit that has a kink" {
  first = hard_line()
  var kinked = fitter.old_pieces(first, 1.0)
  kinked[1].curve.start_handle.y += 0.01
  expect is_valid(first, 1.0, kinked) and keeps_lines(first, kinked)

  samples = end_to_end([first, staple(), staple()])
  expect named_steps(Refit(samples, 1.0)) == [5, 8]
  Fitter.fit_stroke.answer_next(kinked)
  expect named_steps(Refit(samples, 1.0)) == [1, 5, 8]
}
