// Tracks the pen's pressure along a finished curve. The track has stops of its own, so a change of
// pressure never costs a piece.
import ./fit { Fit }
import ./stroke { Pressure }

// `at` is a piece's index plus a parameter on it, so 2.5 is partway along the third piece.
pub data Reading { at: F64, pressure: F64 }

// Returns the stops in order. The pressure changes steadily from each to the next.
pub fn track(fit: Fit, tolerance: Pressure) -> List<Reading> {
  measured = readings_of(fit)
  stops(measured, tolerance).map(index => measured[index])
}

// Returns a reading for each sample, where the curve passes it.
fn readings_of(fit: Fit) -> List<Reading> {
  var found = fit.samples.map(sample => Reading { at: 0.0, pressure: sample.pressure })
  for index, piece in fit.pieces {
    for offset, t in piece.places { found[piece.first + offset].at = F64(index) + t }
  }

  found
}

// Returns the indexes of the readings to keep as stops.
fn stops(readings: [Reading], tolerance: Pressure) -> List<Size> {
  require readings.size > 0

  claim result.size > 0 and result[0] == 0 and result[result.size - 1] == readings.size - 1
  claim every k in 1..result.size { result[k - 1] < result[k] < readings.size }

  // Each reading that's left out is within the tolerance of the ramp between the stops around it.
  claim every k in 1..result.size {
    every index in result[k - 1] + 1..result[k] {
      miss(readings[result[k - 1]], readings[result[k]], readings[index]) <= tolerance
    }
  }

  var kept: List<Size> = [0], from = 0
  while from < readings.size - 1 {
    from = next_stop(readings, from, tolerance)
    kept.push(from)
  }

  kept
}

// Looks for a long ramp by strides that double while they succeed, and then halve.
fn next_stop(readings: [Reading], from: Size, tolerance: Pressure) -> Size {
  require from + 1 < readings.size

  claim from < result < readings.size
  claim every index in from + 1..result {
    miss(readings[from], readings[result], readings[index]) <= tolerance
  }

  var to = from + 1, stride = 1, is_growing = true
  while stride > 0 {
    further = to + stride
    is_ramp = further < readings.size
      and (every index in from + 1..further {
        miss(readings[from], readings[further], readings[index]) <= tolerance
      })

    if is_ramp { to = further } else { is_growing = false }
    stride = if is_growing { 2 * stride } else { stride / 2 }
  }

  to
}

// Returns how far a reading is from the straight ramp between two stops. If the pen rested, both
// stops are in one place, where the track takes every pressure between theirs.
fn miss(from: Reading, to: Reading, reading: Reading) -> F64 {
  if from.at == to.at {
    (low, high) = (min(from.pressure, to.pressure), max(from.pressure, to.pressure))
    return max(max(low - reading.pressure, reading.pressure - high), 0.0)
  }

  share = (reading.at - from.at) / (to.at - from.at)
  (from.pressure + share * (to.pressure - from.pressure) - reading.pressure).abs()
}
