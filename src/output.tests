import vectors { vec2 }
import ./drawing { fit_each }
import ./fitter { Fitter }
import ./pressure { Reading }
import ./refit { Refit }
import ./stroke { Stroke }
import ./testing/pen_strokes {
  Scribble, Zoom, bump, loops, peak, polygon, scribbled, staple_with_rests, through, traced,
  traced_z,
}
import ./testing/reports { lone_drawing, number_after, step_warning }
import ./testing/slow_models { walked_errors }

test "the curves read back exactly" (jots: Scribble) {
  refit = Refit(scribbled(jots, 1.0 / 3.0), 0.1)
  written = json.decode<WrittenStroke>(curves(lone_drawing(refit)))
  expect written.pieces.size == refit.fit.pieces.size
  for k, piece in refit.fit.pieces {
    [start, start_handle, end_handle, end] = written.pieces[k].points
    expect start == [piece.curve.start.x, piece.curve.start.y]
    expect start_handle == [piece.curve.start_handle.x, piece.curve.start_handle.y]
    expect end_handle == [piece.curve.end_handle.x, piece.curve.end_handle.y]
    expect end == [piece.curve.end.x, piece.curve.end.y]
  }
}

test "the pressure reads back exactly" (stops: List<(u16, u8)>) {
  track = stops.map(((at, press)) => Reading { at: F64(at) / 7.0, pressure: F64(press) / 255.0 })
  expect json.decode<WrittenStroke>(
    curves(lone_drawing(Refit(through([(0.0, 0.0)]), 1.0), track))
  ).pressure == track
}

test "a piece says whether it ends in a corner, pinned or detected" {
  var samples = traced_z()
  samples[25].is_pinned = true
  refit = Refit(samples, 1.0)
  expect json.decode<WrittenStroke>(curves(lone_drawing(refit))).pieces
      .map(piece => piece.ends_in_corner)
    == [true, true, true, false]
  expect report(lone_drawing(refit)).lines().has("corners: 2 detected, 2 kept")
}

test "each piece that's saved is three handles" {
  refit = Refit(traced(200, 0.5, 1, loops), 1.0)
  saved = refit.old_pieces.size - refit.fit.pieces.size
  expect saved > 0 and report(lone_drawing(refit)).lines().has("handles saved: {3 * saved}")
}

// An old fit that runs straight from one end of the peak to the other.
fn missing_the_peak() -> List<Piece> {
  straight = fitter.old_pieces([peak()[0], peak()[2]], 1.0)[0]
  [Piece { ..straight, last: 2, places: [0.0, 0.5, 1.0] }]
}

test "an old fit that misses the stroke is reported with its true error" {
  Fitter.fit_stroke.answer_next(missing_the_peak())
  expect report(lone_drawing(Refit(peak(), 1.0))).lines()[1]
    == "old fit (not valid): 1 piece, 4 handles, largest error 5.0000, mean error 1.6667"
}

test "a corner that's given up is reported as detected, and not as kept" {
  expect report(lone_drawing(Refit(bump(), 1.0))).lines().has("corners: 1 detected, 0 kept")
}

test "the report's errors are those of the curves that were written, and of the old ones" {
  (seed, tolerance) = each((1, 0.25), (2, 1.0), (3, 4.0))
  samples = traced(150, 0.5, seed, loops)
  refit = Refit(samples, tolerance)
  written = json.decode<WrittenStroke>(curves(lone_drawing(refit))).pieces
    .map(piece => piece.points.map(xy => vec2(xy[0], xy[1])))

  replaced = fitter.old_pieces(samples, tolerance).map(piece => {
    curve = piece.curve
    copy [curve.start, curve.start_handle, curve.end_handle, curve.end][..]
  })

  for (label, pieces) in [("old fit: ", replaced), ("new fit: ", written)] {
    line = report(lone_drawing(refit)).lines().first_where(line => line.starts_with(label))
      else panic("each fit has a line")

    (largest, mean) = walked_errors(samples, pieces)
    expect line.starts_with("{label}{pieces.size} pieces, {3 * pieces.size + 1} handles, ")
    expect (number_after("largest error ", line) - largest).abs() < 3e-4
    expect (number_after("mean error ", line) - mean).abs() < 3e-4
  }
}

// A stroke in meters, say. Its errors are about 0.00001 and 0.000003.
test "the errors of a stroke in small units aren't reported as 0" {
  samples = traced(150, 0.5e-5, 1, t => loops(t) * 1e-5)
  for line in report(lone_drawing(Refit(samples, 1e-5))).lines()[1..3] {
    expect number_after("largest error ", line) > 0.0 and number_after("mean error ", line) > 0.0
  }
}

test "each reported error is right to a thousandth of the tolerance, in any units" {
  tolerance =
    each(1.0, 1.6, 9.9) * each(1e-99, 1e-30, 1e-13, 1e-12, 1e-5, 1e-3, 0.01, 0.1, 1.0, 1e6, 1e96)
  samples = traced(60, 0.5 * tolerance, 1, t => loops(t / 3.0) * tolerance)
  refit = Refit(samples, tolerance)
  lines = report(lone_drawing(refit)).lines()

  for (line, pieces) in [(lines[1], refit.old_pieces), (lines[2], refit.fit.pieces)] {
    errors = measure.errors(measure.distances(samples, pieces))
    expect (number_after("largest error ", line) - errors.largest).abs() <= tolerance / 1000.0
    expect (number_after("mean error ", line) - errors.mean).abs() <= tolerance / 1000.0
  }
}

test "every count in the report is plain digits, however large" {
  zigzag = List.filled_by(1202, i => (F64(40 * i), F64(40 * (i % 2))))
  refit = Refit(traced(20 * 1201 + 1, 0.4, 0, t => polygon(zigzag, t)), 1.0)
  track = List.filled(1000, Reading { at: 0.0, pressure: 1.0 })
  text = report(lone_drawing(refit, track))

  // The errors are the only other numbers, and each has a decimal point.
  counts = text.words().filter(word => word[0].is_digit() and not word.contains("."))
  expect counts.size == 9
  for count in counts {
    expect count.parse_digits(10) is some(number) and number >= 1000
  }
}

// Names the strokes 1, 2 and so on.
fn numbered(strokes: [Samples]) -> Drawing {
  named = List.filled_by(strokes.size, k => Stroke { name: "{k + 1}", samples: strokes[k] })
  fit_each(named, 1.0, 0.02)
}

type Scribbles = List<Scribble> where 1 <= it.size <= 4

// On so small a grid, the strokes often touch.
test "each stroke of a drawing is written as it would be alone" (scribbles: Scribbles, zoom: Zoom) {
  strokes = scribbles.map(jots => scribbled(jots, zoom.cell_size))
  entries = List.filled_by(strokes.size, k => {
    refit = Refit(strokes[k], 1.0)
    text = curves(lone_drawing(refit, pressure.track(refit.fit, 0.02)))
    `{"name":` + "\"{k + 1}\"," + text.trim_end().trim_prefix(`{`)
  })

  expect curves(numbered(strokes)) == `{"strokes":[` + entries.join(",") + "]}\n"
}

fn counts_in(text: Str) -> List<Int> { text.words().filter_map(word => word.to_int()) }

test "a drawing's counts are the sums of its strokes'" {
  strokes = [traced_z(), bump(), traced(100, 0.5, 1, loops), through([(5.0, 5.0)])]

  var sums = List.filled(9, 0)
  for samples in strokes {
    refit = Refit(samples, 1.0)
    counts = counts_in(report(lone_drawing(refit, pressure.track(refit.fit, 0.02))))
    for k, count in counts { sums[k] += count }
  }

  expect counts_in(report(numbered(strokes))) == [4] + sums
}

test "a drawing's errors are over all its samples, and one old fit that isn't valid marks it" {
  Fitter.fit_stroke.answer_next(missing_the_peak())
  var drawing = numbered([peak(), through([(0.0, 0.0), (9.0, 0.0)]), through([(1.0, 1.0)])])
  drawing.swap(0, each(0..3))
  expect report(drawing).lines()[2]
    == "old fit (not valid): 3 pieces, 12 handles, largest error 5.0000, mean error 0.8333"
}

test "a drawing's warnings come last, in order, and count samples within their stroke" {
  staple = staple_with_rests()
  strokes: List<Samples> = [staple[..1] + staple, through([(0.0, 0.0), (3.0, 0.0)]), staple]
  expect report(numbered(strokes)).lines()[7..].join("\n")
    == step_warning(4, stroke: "1") + "\n" + step_warning(3, stroke: "3")
}
