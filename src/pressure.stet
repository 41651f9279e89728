// Tracks the pen's pressure along a finished curve. The track has stops of its own, so a change of
// pressure never costs a piece.
import ./fit { Fit, passes_near }
import ./stroke { Pressure }

// `at` is a piece's index plus a parameter on it, so 2.5 is partway along the third piece.
pub data Reading { at: F64, pressure: F64 }

// Whether a track is in order, and has each sample's pressure where the curve passes that sample.
pub spec fn is_track_of(track: [Reading], fit: Fit, tolerance: F64) -> Bool {
  is_in_order(track) and every index, sample in fit.samples {
    any k, piece in fit.pieces {
      passes_near(piece, index, sample.point, fit.tolerance)
        and has_pressure(
          track,
          F64(k) + piece.places[index - piece.first],
          sample.pressure,
          tolerance,
        )
    }
  }
}

spec fn is_in_order(readings: [Reading]) -> Bool {
  every k in 1..readings.size { readings[k - 1].at <= readings[k].at }
}

spec fn has_pressure(track: [Reading], at: F64, pressure: F64, tolerance: F64) -> Bool {
  (any stop in track { identical(stop, Reading { at, pressure }) })
    or any k in 1..track.size { is_on_ramp(track[k - 1], track[k], at, pressure, tolerance) }
}

spec fn is_on_ramp(from: Reading, to: Reading, at: F64, pressure: F64, tolerance: F64) -> Bool {
  from.at <= at <= to.at
    and if from.at == to.at {
      min(from.pressure, to.pressure) - pressure <= tolerance
        and pressure - max(from.pressure, to.pressure) <= tolerance
    } else {
      ramp = from.pressure + (at - from.at) / (to.at - from.at) * (to.pressure - from.pressure)
      (ramp - pressure).abs() <= tolerance
    }
}

// Returns the stops in order. The pressure changes steadily from each to the next.
pub fn track(fit: Fit, tolerance: Pressure) -> List<Reading> {
  claim is_track_of(result, fit, tolerance)

  // No stop is made up. Otherwise a jump from 0 to 1 at each sample would do for any stroke.
  claim every stop in result {
    any index in 0..fit.samples.size { is_reading_of(stop, fit, index) }
  }

  thinned(readings_of(fit), tolerance)
}

// Returns a reading for each sample, where the curve passes it.
fn readings_of(fit: Fit) -> List<Reading> {
  claim result.size == fit.samples.size and is_in_order(result)
  claim every index, reading in result { is_reading_of(reading, fit, index) }

  var found = List<Reading>()
  for k, piece in fit.pieces {
    invariant found.size == if k == 0 { 0 } else { fit.pieces[k - 1].last + 1 }
    invariant is_in_order(found) and (found.size == 0 or found[found.size - 1].at <= F64(k))
    invariant every index, reading in found { is_reading_of(reading, fit, index) }
    invariant found.size < 2 or found[found.size - 2].at <= F64(k)

    // The sample at a join goes with the piece after it.
    found.truncate(piece.first)
    prove F64(k) + 1.0 == F64(k + 1)
    for offset, t in piece.places {
      invariant found.size == piece.first + offset
      invariant is_in_order(found)
      invariant found.size == 0
        or found[found.size - 1].at
          <= if offset == 0 { F64(k) } else { F64(k) + piece.places[offset - 1] }
      invariant every index, reading in found { is_reading_of(reading, fit, index) }

      prove passes_near(
        piece,
        piece.first + offset,
        fit.samples[piece.first + offset].point,
        fit.tolerance,
      )
      prove F64(k) <= F64(k) + t
      prove F64(k) + t <= F64(k) + 1.0
      prove if offset > 0 { F64(k) + piece.places[offset - 1] <= F64(k) + t }
      found.push(Reading { at: F64(k) + t, pressure: fit.samples[piece.first + offset].pressure })
    }
  }

  found
}

spec fn is_reading_of(reading: Reading, fit: Fit, index: Int) -> Bool {
  0 <= index < fit.samples.size
    and identical(reading.pressure, F64(fit.samples[index].pressure))
    and any k, piece in fit.pieces {
      passes_near(piece, index, fit.samples[index].point, fit.tolerance)
        and identical(reading.at, F64(k) + piece.places[index - piece.first])
    }
}

fn thinned(readings: [Reading], tolerance: Pressure) -> List<Reading> {
  proved require readings.size > 0 and is_in_order(readings)

  claim is_in_order(result)
  claim every stop in result {
    any reading in readings { identical(stop, reading) }
  }

  claim every reading in readings {
    has_pressure(result, reading.at, reading.pressure, tolerance)
  }

  kept = stops(readings, tolerance)
  track = kept.map(index => readings[index])
  prove every index, reading in readings {
    has_pressure(track, reading.at, reading.pressure, tolerance)
  } by {
    k = stop_from(kept, index, kept.size - 1)
    if kept[k] != index {
      prove readings[kept[k - 1]].at <= reading.at <= readings[kept[k]].at
      prove miss(readings[kept[k - 1]], readings[kept[k]], reading) <= tolerance
      miss_is_from_ramp(track[k - 1], track[k], reading, tolerance)
    }
  }

  track
}

// Returns the first of `kept[..=k]` that isn't before `index`.
spec fn stop_from(kept: [Size], index: Int, k: Int) -> Int {
  require 0 <= k < kept.size and index <= kept[k]

  claim 0 <= result <= k and index <= kept[result] and (result == 0 or kept[result - 1] < index)

  if k > 0 and index <= kept[k - 1] { stop_from(kept, index, k - 1) } else { k }
}

proof fn miss_is_from_ramp(from: Reading, to: Reading, reading: Reading, tolerance: F64) {
  require from.at <= reading.at <= to.at and miss(from, to, reading) <= tolerance

  claim is_on_ramp(from, to, reading.at, reading.pressure, tolerance)
}

// Returns the indexes of the readings to keep as stops.
fn stops(readings: [Reading], tolerance: Pressure) -> List<Size> {
  require readings.size > 0

  claim result.size > 0 and result[0] == 0 and result[result.size - 1] == readings.size - 1
  claim every k in 1..result.size { result[k - 1] < result[k] < readings.size }

  // Each reading that's left out is within the tolerance of the ramp between the stops around it.
  claim every k in 1..result.size {
    every index in result[k - 1] + 1..result[k] {
      miss(readings[result[k - 1]], readings[result[k]], readings[index]) <= tolerance
    }
  }

  var kept: List<Size> = [0], from = 0
  while from < readings.size - 1 {
    from = next_stop(readings, from, tolerance)
    kept.push(from)
  }

  kept
}

// Looks for a long ramp by strides that double while they succeed, and then halve.
fn next_stop(readings: [Reading], from: Size, tolerance: Pressure) -> Size {
  require from + 1 < readings.size

  claim from < result < readings.size
  claim every index in from + 1..result {
    miss(readings[from], readings[result], readings[index]) <= tolerance
  }

  var to = from + 1, stride = 1, is_growing = true
  while stride > 0 {
    further = to + stride
    is_ramp = further < readings.size
      and (every index in from + 1..further {
        miss(readings[from], readings[further], readings[index]) <= tolerance
      })

    if is_ramp { to = further } else { is_growing = false }
    stride = if is_growing { 2 * stride } else { stride / 2 }
  }

  to
}

// Returns how far a reading is from the straight ramp between two stops. If the pen rested, both
// stops are in one place, where the track takes every pressure between theirs.
fn miss(from: Reading, to: Reading, reading: Reading) -> F64 {
  if from.at == to.at {
    (low, high) = (min(from.pressure, to.pressure), max(from.pressure, to.pressure))
    return max(max(low - reading.pressure, reading.pressure - high), 0.0)
  }

  share = (reading.at - from.at) / (to.at - from.at)
  (from.pressure + share * (to.pressure - from.pressure) - reading.pressure).abs()
}
