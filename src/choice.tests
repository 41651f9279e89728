import json
import ./corners
import ./fitter { Fitter }
import ./measure
import ./output
import ./refit { Refit }
import ./testing/fake_fitters { NeighborsOnly }
import ./testing/pen_strokes {
  Scribble, Zoom, arc_that_jogs, flick, loops, pinned, quick_arc, scribbled, through, traced,
  traced_z,
}
import ./testing/reports { has_warning, lone_drawing }
import ./testing/slow_models { is_smooth, keeps_lines, spread, stays_close, walked_straying }
import ./trail { Trail }
import ./written { WrittenStroke }

// When the search has more pieces than the old fit.

test "an old fit that's too short to be valid sets no limit" {
  samples = traced(100, 0.0, 0, loops)
  careless = fitter.old_pieces(samples, 1000.0)
  Fitter.fit_stroke.answer_next(careless)

  refit = Refit(samples, 1.0)
  expect careless.size == 1 and not refit.is_old_valid()
  expect refit.fit.pieces.size > 1
    and measure.errors(measure.distances(samples, refit.fit.pieces)).largest <= 1.0
}

test "a valid old fit is kept if the search can't match it" {
  samples = traced(100, 0.0, 0, loops)

  // This fitter is so poor that the search is left with a piece for each pair of neighbors.
  with Fitter = NeighborsOnly { old_answer: fitter.old_pieces(samples, 1.0) } {
    refit = Refit(samples, 1.0)
    expect refit.fit.pieces == refit.old_pieces
  }
}

test "an old fit that's kept is smooth, and has none of the corners that were detected" {
  samples = traced_z()
  with Fitter = NeighborsOnly { old_answer: fitter.old_pieces(samples, 1.0) } {
    refit = Refit(samples, 1.0)
    pieces = refit.fit.pieces
    expect pieces == refit.old_pieces

    // It has a join at each of them, but rounds it off.
    expect refit.detected.sorted() == [50, 100] and refit.fit.corners.is_empty()
    expect refit.detected.all(corner => pieces.any(piece => piece.first == corner))
    for k in 1..pieces.size {
      expect is_smooth(pieces[k - 1].curve, pieces[k].curve) and not refit.fit.ends_in_corner(k - 1)
    }
  }
}

test "a valid old fit with a kink is written if the search can't match it" {
  samples = through([(0.0, 0.0), (5.0, 0.0), (10.0, 0.0), (15.0, 2.0), (20.0, 4.0)])
  old_answer = Refit(pinned(samples, [2]), 1.0).old_pieces
  with Fitter = NeighborsOnly { old_answer } {
    refit = Refit(samples, 1.0)
    expect refit.fit.pieces == old_answer and refit.fit.ends_in_corner(0)
    expect output.report(lone_drawing(refit)).lines().has("corners: 0 detected, 0 kept")
  }
}

// An old fit that was cut at pins has kinks there, once the pins are gone.
test "any valid old fit that's unmatched is written, with just its kinks marked" (
  jots: Scribble,
  zoom: Zoom,
  cuts: List<u8>,
) {
  samples = scribbled(jots, zoom.cell_size)
  trail = Trail(samples)
  old_answer = Refit(pinned(samples, cuts.first_items(3)), 1.0).old_pieces
  if old_answer.size >= trail.spots.size - 1 { return }

  with Fitter = NeighborsOnly { old_answer } {
    refit = Refit(samples, 1.0)
    if spread(samples) < 1.0 and old_answer.size > 1 {
      expect refit.fit.pieces.size == 1  // It's a tap.
      return
    }

    expect refit.fit.pieces == old_answer and refit.fit.corners.is_empty()
    expect refit.detected.size == corners.detect(trail, 1.0).size

    written = json.decode<WrittenStroke>(output.curves(lone_drawing(refit))).pieces
    for k in 1..written.size {
      is_kink = not is_smooth(old_answer[k - 1].curve, old_answer[k].curve)
      expect written[k - 1].ends_in_corner == is_kink
    }
  }
}

// When the old fit swings wide.

// The pen goes 470 units in a straight line, and trembles as it stops. The old fit shoots 520 past.
test "a flick doesn't fly off past its end" {
  samples = through([
    (0.0, 0.0),
    (-10.0, -98.0),
    (-38.0, -367.0),
    (-48.0, -465.0),
    (-49.0, -464.0),
    (-48.0, -464.0),
    (-48.0, -465.0),
  ])

  refit = Refit(samples, 1.0)
  expect refit.is_old_valid() and refit.old_pieces.size == 2
  for piece in refit.fit.pieces {
    for step in 0..=100 { expect piece.curve.at(F64(step) / 100.0).y > -470.0 }
  }
}

// Most of these flicks' old fits swing wide, and a few of those have very few pieces.
test "the finished curve of a flick stays close to it, whichever fit it comes from" {
  set_time_limit(120s)
  var wide = List<Int>()
  for seed in 0..1000 {
    samples = flick(seed)
    if not Refit(samples, 1.0).fit.pieces.all(piece => stays_close(samples, 1.0, piece)) {
      wide.push(seed)
    }
  }

  expect wide == []
}

// When the old fit strays less.

// Within a tenth of the limit, either curve is right.
test "the old fit replaces just a curve that gains nothing and strays farther by the tolerance" {
  set_time_limit(120s)
  var replaced = 0, kept = 0
  for seed in 0..1000 {
    samples = if seed % 3 == 0 {
      pinned(quick_arc(seed), [u8.wrap(seed / 3)])
    } else {
      quick_arc(seed)
    }

    refit = Refit(samples, 1.0)
    old_pieces = refit.old_pieces
    found = usual_curve(Job(samples, 1.0)) else continue
    if not keeps_lines(samples, found.pieces) { continue }

    gains = found.pieces.size < old_pieces.size or not found.corners.is_empty()
    old_is_warned = not keeps_lines(samples, old_pieces)
      or old_pieces.any(piece => swing.swings_wide(samples, 1.0, piece))

    farther = walked_straying(samples, found.pieces) - walked_straying(samples, old_pieces)
    if gains or old_is_warned or farther < 0.9 {
      kept += 1
      expect refit.fit.pieces == found.pieces
    } else if farther > 1.1 {
      replaced += 1
      expect refit.fit.pieces == old_pieces and not has_warning(refit)
    }
  }

  expect replaced >= 10 and kept >= 100
}

test "an old fit with a kink away from a pin doesn't replace a curve that strays" {
  samples = arc_that_jogs()
  var kinked = fitter.old_pieces(samples, 1.0)
  kinked[1].curve.start_handle.y += 0.5
  Fitter.fit_stroke.answer_next(kinked)

  refit = Refit(samples, 1.0)
  expect refit.is_old_valid() and refit.fit.pieces.size == 2 and not refit.fit.ends_in_corner(0)
  expect walked_straying(samples, refit.fit.pieces) > walked_straying(samples, kinked) + 10.0
}
