import ./refit { Refit }
import ./testing/pen_strokes { Scribble, Zoom, scribbled }

fn evenly(pressures: [F64]) -> List<Reading> {
  List.filled_by(pressures.size, i => Reading { at: F64(i) / 8.0, pressure: pressures[i] })
}

// The tolerance isn't 0, since a share such as 15/22 is rounded.
test "a steady ramp needs only its ends" {
  count = each(2..40)
  expect stops(evenly(List.filled_by(count, i => F64(i) / 64.0)), 1e-12) == [0, count - 1]
}

test "a swell gets a stop at its peak, unless it's within the tolerance" {
  swell = evenly([0.25, 0.5, 0.75, 0.5, 0.25])
  expect stops(swell, 0.01) == [0, 2, 4]
  expect stops(swell, 0.5) == [0, 4]
}

test "pressing and easing off without moving keeps the peak" {
  dab = [0.1, 0.4, 0.9, 0.6, 0.2].map(pressure => Reading { at: 1.0, pressure })
  expect stops(dab, 0.01) == [0, 2, 4]
  expect stops(dab[..1], 0.01) == [0]
}

// Reads a track as a paint program would, and returns the pressures that it has at one place.
fn pressures_at(kept: [Reading], at: F64) -> List<F64> {
  var found = kept.filter(stop => stop.at == at).map(stop => stop.pressure)
  for k in 1..kept.size {
    (a, b) = (kept[k - 1], kept[k])
    if a.at < at < b.at {
      found.push((a.pressure * (b.at - at) + b.pressure * (at - a.at)) / (b.at - a.at))
    }
  }

  found
}

test "the track has each sample's pressure where the curve passes that sample" (
  jots: Scribble,
  zoom: Zoom,
  presses: [u8; 30],
) {
  var samples = scribbled(jots, zoom.cell_size)
  for index in 0..samples.size { samples[index].pressure = F64(presses[index]) / 255.0 }
  fit = Refit(samples, 1.0).fit
  measured = readings_of(fit)
  kept = track(fit, 0.1)

  expect measured.map(reading => reading.at).is_sorted()
  for index, sample in samples {
    at = measured[index].at
    piece = at.floor().to_int_clamped(0, fit.pieces.size - 1)
    expect (fit.pieces[piece].curve.at(at - F64(piece)) - sample.point).length() <= 1.0 + 1e-9

    found = pressures_at(kept, at)
    expect found.any(pressure => pressure <= sample.pressure + 0.1 + 1e-9)
    expect found.any(pressure => pressure >= sample.pressure - 0.1 - 1e-9)
  }
}
