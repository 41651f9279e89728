import ./drawings { Jot, Scribble, letter_z, loops, polygon, scribbled, through, traced }
import ./fitter { Fitter }

test "the curves read back exactly" (jots: Scribble) {
  refit = Refit(scribbled(jots, 1.0 / 3.0), 0.1)
  written = json.decode<Drawing>(curves(refit, []))
  expect written.pieces.size == refit.fit.pieces.size
  for k, piece in refit.fit.pieces {
    [start, start_handle, end_handle, end] = written.pieces[k].points
    expect start == [piece.curve.start.x, piece.curve.start.y]
    expect start_handle == [piece.curve.start_handle.x, piece.curve.start_handle.y]
    expect end_handle == [piece.curve.end_handle.x, piece.curve.end_handle.y]
    expect end == [piece.curve.end.x, piece.curve.end.y]
  }
}

test "the pressure reads back exactly" (stops: List<(u16, u8)>) {
  track = stops.map(((at, press)) => Reading { at: F64(at) / 7.0, pressure: F64(press) / 255.0 })
  expect json.decode<Drawing>(curves(Refit(through([(0.0, 0.0)]), 1.0), track)).pressure == track
}

test "a piece says whether it ends in a corner, pinned or detected" {
  var samples = traced(151, 0.0, 0, t => polygon(letter_z, t))
  samples[25].is_pinned = true
  refit = Refit(samples, 1.0)
  expect json.decode<Drawing>(curves(refit, [])).pieces.map(piece => piece.ends_in_corner)
    == [true, true, true, false]
  expect report(refit, []).lines().has("corners: 2 detected, 2 kept")
}

test "each piece that's saved is three handles" {
  refit = Refit(traced(200, 0.5, 1, loops), 1.0)
  saved = refit.old_pieces.size - refit.fit.pieces.size
  expect saved > 0 and report(refit, []).lines().has("handles saved: {3 * saved}")
}

test "an old fit that misses the stroke is reported with its true error" {
  samples = scribbled([Jot { x: 0, y: 0 }, Jot { x: 3, y: 5 }, Jot { x: 6, y: 0 }], 1.0)
  var straight = fitter.old_pieces([samples[0], samples[2]], 1.0)
  straight[0].last = 2
  straight[0].places = [0.0, 0.5, 1.0]
  Fitter.fit_stroke.answer_next(straight)

  expect report(Refit(samples, 1.0), []).lines()[1]
    == "old fit (not valid): 1 piece, 4 handles, largest error 5.0000, mean error 1.6667"
}

test "a corner that's given up is reported as detected, and not as kept" {
  samples = through([(0.0, 0.0), (4.0, 2.0), (8.0, 4.0), (12.0, 2.0), (16.0, 0.0)])
  expect report(Refit(samples, 1.0), []).lines().has("corners: 1 detected, 0 kept")
}
