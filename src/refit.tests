// The rules that every finished curve keeps, whichever way it was chosen.
import sim
import tasks
import vectors { vec2 }
import ./measure
import ./testing/fake_fitters { NeighborsOnly }
import ./testing/pen_strokes {
  Scribble, Zoom, loops, moved, pinned, scribbled, through, traced, traced_z,
}
import ./testing/slow_models { is_smooth, pinned_joins }

test "any scribble keeps the rules, by an independent measure" (
  jots: Scribble,
  zoom: Zoom,
  pins: List<u8>,
) {
  samples = pinned(scribbled(jots, zoom.cell_size), pins.first_items(3))
  refit = Refit(samples, 1.0)
  pieces = refit.fit.pieces

  expect refit.is_old_valid() and pieces.size <= refit.old_pieces.size
  expect measure.errors(measure.distances(samples, pieces)).largest <= 1.0 + 1e-9

  var corner_joins = List<Size>()
  for k in 1..pieces.size {
    if refit.fit.ends_in_corner(k - 1) {
      corner_joins.push(pieces[k].first)
    } else {
      expect is_smooth(pieces[k - 1].curve, pieces[k].curve)
    }
  }

  expect corner_joins == (pinned_joins(samples) + refit.detected[..refit.fit.corners.size]).sorted()
}

test "the old fit is the old module's own, at the same tolerance" {
  (samples, tolerance) = (traced(200, 0.5, 1, loops), each(0.2, 1.0, 5.0))
  expect Refit(samples, tolerance).old_pieces == fitter.old_pieces(samples, tolerance)
}

test "a Z is three pieces that meet at its corners" {
  refit = Refit(traced_z(0.3, each(0..5)), 1.0)
  expect refit.fit.pieces.map(piece => piece.last) == [50, 100, 150]
  expect refit.old_pieces.size > 3
}

test "a pin makes a join even on a straight line, and only one where the pen rested" {
  line = through([0.0, 5.0, 10.0, 10.0, 10.0, 15.0, 20.0].map(x => (x, 0.0)))
  refit = Refit(pinned(line, [0, 2, 3, 4, 6]), 1.0)
  expect refit.fit.pieces.map(piece => piece.curve.end) == [vec2(10.0, 0.0), vec2(20.0, 0.0)]
  expect refit.old_pieces.size == 2
}

// The search's pieces are within the limit, with or without an old fit, and they have a kink.
test "a fitter that ignores the search's directions stops the program" {
  samples = through([(0.0, 0.0), (10.0, 0.0), (20.0, 5.0)])
  straight = fitter.old_pieces(samples[..2], 1.0)
    + fitter.old_pieces(samples[1..], 1.0).map(piece => Piece { ..piece, first: 1, last: 2 })

  old_answer = if each(false, true) { straight } else { [] }
  expect is_valid(samples, 1.0, straight)
  sim.allow_panics(1)
  with Fitter = NeighborsOnly { old_answer } {
    expect tasks.isolated(() => Refit(samples, 1.0)) fails tasks.StopReport { .. }
  }
}

test "the extremes of size and tolerance are fitted" (jots: Scribble) {
  cell_size = each(5e-324, 1e-160, 1e-100, 1.0, 1e99)
  tolerance = each(1e-100, 1.0, 1e100)
  refit = Refit(scribbled(jots, cell_size), tolerance)
  expect refit.is_old_valid() and refit.fit.pieces.size <= refit.old_pieces.size
}

// Floats near 1e16 are 2 apart, so handles there are rounded askew, or away altogether.
test "rounding isn't taken for a kink in either fit" (jots: Scribble, zoom: Zoom) {
  offset = each(1e9, 1e13, 1e15, 1e16, 1e17)
  samples = moved(scribbled(jots, zoom.cell_size), vec2(offset, -offset))
  refit = Refit(samples, each(1e-6, 1.0))
  expect Fit.checked(samples, refit.fit.tolerance, refit.old_pieces, Set()) is not none
}

// A power of two changes no digits, so any difference comes from a length that isn't in tolerances.
test "the same stroke in other units gets the same joins and corners" (jots: Scribble, zoom: Zoom) {
  unit = each(1.0 / 1024.0, 1024.0)
  plain = Refit(scribbled(jots, zoom.cell_size), 1.0)
  scaled = Refit(scribbled(jots, zoom.cell_size * unit), unit)
  expect scaled.detected == plain.detected and scaled.fit.corners == plain.fit.corners
  expect scaled.fit.pieces.map(piece => piece.places) == plain.fit.pieces.map(piece => piece.places)
}
