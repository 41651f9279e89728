import ./fit { Fit }
import ./stroke { Samples }
import ./testing/pen_strokes { Scribble, Zoom, loops, scribbled, still_pen, traced, wave }
import ./testing/slow_models { is_smooth, stays_close }

fn fitted(samples: Samples) -> List<Piece> {
  trail = Trail(samples)
  pieces = fewest_pieces(trail, Span { first: 0, last: trail.spots.size - 1 }, 1.0)
  pieces.map(piece => trail.over_samples(piece))
}

test "any scribble gets a valid fit whose joins are all smooth" (jots: Scribble, zoom: Zoom) {
  samples = scribbled(jots, zoom.cell_size)
  pieces = fitted(samples)
  expect Fit.checked(samples, 1.0, pieces, Set()) is not none
  for k in 1..pieces.size { expect is_smooth(pieces[k - 1].curve, pieces[k].curve) }
}

test "the curve doesn't swing wide between samples" (jots: Scribble, zoom: Zoom) {
  samples = scribbled(jots, zoom.cell_size)
  for piece in fitted(samples) { expect stays_close(samples, 1.0, piece) }
}

test "handwriting takes at most two thirds of the old pieces" {
  for samples in [
    traced(400, 0.0, 1, loops),
    traced(400, 0.5, 1, loops),
    traced(300, 0.5, 2, wave),
  ] {
    expect 3 * fitted(samples).size <= 2 * fitter.old_pieces(samples, 1.0).size
  }
}

// The old rule happens to split this one well, so there's nothing to save.
test "a clean wave takes a piece for each half period" {
  expect fitted(traced(300, 0.0, 2, wave)).size == 4
}

test "a long straight line from a shaky hand is one piece" {
  expect fitted(traced(1000, 0.3, each(0..10), t => vec2(1500.0 * t, 500.0 * t))).size == 1
}

test "a pen that never moves gives one piece" { expect fitted(still_pen(each(1, 2, 5))).size == 1 }
