import ./fitter { Fitter }
import ./output
import ./refit { Refit }
import ./stroke { Samples }
import ./testing/cubics { grid_cubic }
import ./testing/fake_fitters { NeighborsOnly }
import ./testing/pen_strokes { flick, pinned, through, with_jumps }
import ./testing/reports { has_warning, lone_drawing, named_steps, step_warning }
import ./testing/slow_models { bows, is_ruled, stays_close }
import ./trail { Trail }

// The search takes such a piece on trust, since the old fitter gives it short handles.
test "a piece that spans only one step is judged like any other" {
  samples = through([(0.0, 0.0), (10.0, 0.0)])
  (height, named) = each((6, false), (7, true))
  curve = grid_cubic([(0, 0), (3, i8(height)), (7, 0), (10, 0)])
  piece = Piece { first: 0, last: 1, curve, places: [0.0, 1.0] }
  expect steps(samples, 1.0, [piece], Set()).has(0) == named
  expect steps(samples, 1.0, [piece], Set.of([0])) == [0]
}

// With so poor a fitter, each old fit that spans more than neighbors is the result.
test "no finished curve swings wide without a warning, and the search's own gets none" {
  var wide = 0
  for seed in 0..200 {
    samples = flick(seed)
    searched_for = Refit(samples, 1.0)
    old_answer = searched_for.old_pieces
    expect searched_for.fit.pieces == old_answer or not has_warning(searched_for)
    if old_answer.size == samples.size - 1 { continue }

    with Fitter = NeighborsOnly { old_answer } {
      refit = Refit(samples, 1.0)
      if not refit.fit.pieces.all(piece => stays_close(samples, 1.0, piece)) {
        wide += 1
        expect has_warning(refit)
      }
    }
  }

  expect wide >= 20
}

// Returns how many steps were named.
fn check_warnings(refit: Refit) -> Int {
  (samples, named) = (refit.fit.samples, named_steps(refit))
  expect named.is_sorted() and Set.of(named).size == named.size
  for at, bow in bows(samples, refit.fit.pieces) {
    length = (samples[at + 1].point - samples[at].point).length()
    is_line = is_ruled(samples, 1.0, at)
    if not named.has(at) {
      expect bow <= 1e-9 + if is_line { 1.0 } else { 1.0 + length / 2.0 }
    } else if is_line {
      expect bow > 0.99
    } else {
      expect length > 0.0 and refit.fit.pieces == refit.old_pieces
    }
  }

  named.size
}

// With so poor a fitter, the result is the old fit, unless that's no better than a piece a step.
// It has one answer for the whole stroke, so the pins are taken out.
fn unmatched(take samples: Samples) -> Refit {
  for edit sample in samples { sample.is_pinned = false }
  old_answer = fitter.old_pieces(samples, 1.0)
  if old_answer.size == Trail(samples).spots.size - 1 { return Refit(samples, 1.0) }
  with Fitter = NeighborsOnly { old_answer } { return Refit(samples, 1.0) }
}

test "each step that bows too far is named once, in order, and pinning it makes it straight" {
  set_time_limit(120s)
  var warnings = 0
  is_flick = each(false, true)
  for seed in 0..150 {
    samples = if is_flick { flick(seed) } else { with_jumps(seed) }
    for refit in [unmatched(samples), Refit(samples, 1.0)] {
      warnings += check_warnings(refit)
      for at in named_steps(refit) {
        mended = Refit(pinned(refit.fit.samples, [u8(at), u8(at + 1)]), 1.0)
        expect bows(samples, mended.fit.pieces)[at] < 1e-9 and not named_steps(mended).has(at)
      }
    }
  }

  expect warnings >= 20
}

// The pen creeps, and then jumps 247 units. The old module's one piece bows out by 105 on the way,
// and no search finds another single piece.
test "the report warns of a finished curve that swings wide" {
  samples = through([
    (0.0, 0.0),
    (0.0, -1.0),
    (0.0, -3.0),
    (1.0, -4.0),
    (1.0, -6.0),
    (1.0, -8.0),
    (1.0, -9.0),
    (0.0, -10.0),
    (-30.0, -255.0),
    (-30.0, -255.0),
  ])

  refit = Refit(samples, 1.0)
  expect refit.fit.pieces == refit.old_pieces
  expect output.report(lone_drawing(refit)).lines().last() == step_warning(8)
}
