// Strokes for the other tests to fit.
import math { tau }
import random
import vectors { vec2 }
import ./curve { Cubic, Piece }
import ./drawing { Drawing, FittedStroke }
import ./pressure { Reading }
import ./refit { Refit }
import ./stroke { Point, Sample, Samples }

pub fn through(points: [(F64, F64)]) -> Samples {
  points.map(((x, y)) => Sample { point: vec2(x, y) })
}

// Samples a shape evenly from 0 to 1, and moves each coordinate by up to `shake`.
pub fn traced(count: Size, shake: F64, seed: Int, shape: fn(F64) -> Point) -> Samples {
  var rng = random.new(seed), samples = List<Sample>()
  for i in 0..count {
    tremor = vec2(rng.float() - 0.5, rng.float() - 0.5) * (2.0 * shake)
    samples.push(Sample { point: shape(F64(i) / F64(count - 1)) + tremor })
  }

  samples
}

// Three loops, like a handwritten "lll".
pub fn loops(t: F64) -> Point {
  vec2(300.0 * t + 45.0 * (19.0 * t).sin(), 80.0 * (19.0 * t).cos() + 20.0 * (5.0 * t).sin())
}

pub fn wave(t: F64) -> Point { vec2(400.0 * t, 50.0 * (12.0 * t).sin()) }

// A straight stroke that's so quick that it has few samples. The pen trembles at both ends.
pub fn flick(seed: Int) -> Samples {
  var rng = random.new(seed)
  (angle, length, steps) = (tau * rng.float(), 100.0 + 500.0 * rng.float(), rng.between(3, 6))
  shares = List.filled(rng.between(1, 4), 0.0)
    + List.filled_by(steps - 1, i => 0.5 - 0.5 * (tau / 2.0 * F64(i + 1) / F64(steps)).cos())
    + List.filled(rng.between(1, 4), 1.0)

  shares.map(share => {
    tremor = vec2(rng.float() - 0.5, rng.float() - 0.5) * 1.6
    Sample { point: vec2(angle.cos(), angle.sin()) * (length * share) + tremor }
  })
}

// A gentle arc that's drawn faster and faster, so its few samples get farther and farther apart.
pub fn quick_arc(seed: Int) -> Samples {
  var rng = random.new(seed)
  (start, turn, length) = (tau * rng.float(), rng.float() - 0.5, 100.0 + 500.0 * rng.float())
  haste = 1.0 + 2.5 * rng.float()
  traced(rng.between(4, 9), 0.3 * rng.float(), seed, t => {
    share = t.pow(haste)
    angle = start + turn * share
    vec2(angle.cos(), angle.sin()) * (length * share)
  })
}

// On so small a grid, a generated stroke often rests, retraces itself and crosses itself.
pub type Cell = Int where 0 <= it <= 7
pub data Jot { x: Cell, y: Cell }
pub type Scribble = List<Jot> where 1 <= it.size <= 30

pub fn scribbled(jots: Scribble, cell_size: F64) -> Samples {
  through(jots.map(jot => (F64(jot.x) * cell_size, F64(jot.y) * cell_size)))
}

pub table Zoom | cell_size: F64 {
  blurred      | 0.3
  close        | 1.0
  clear        | 5.0
  sparse       | 40.0
}

// Whether the handles on the two sides of a join are in line, and neither has collapsed.
pub fn is_smooth(before: Cubic, after: Cubic) -> Bool {
  arriving = (before.end - before.end_handle).normalize() else return false
  leaving = (after.start_handle - after.start).normalize() else return false
  (arriving - leaving).length() < 1e-6
}

// Whether the curve from each sample to the next stays within their distance apart, plus the
// tolerance, of the point midway between them.
pub fn stays_close(samples: Samples, tolerance: F64, piece: Piece) -> Bool {
  for offset in 1..piece.places.size {
    (from, to) = (samples[piece.first + offset - 1].point, samples[piece.first + offset].point)
    (low, high) = (piece.places[offset - 1], piece.places[offset])
    for step in 0..=8 {
      point = piece.curve.at(low + (high - low) * F64(step) / 8.0)
      is_close = (point - from.mix(to, 0.5)).length() <= (to - from).length() + tolerance + 1e-9
      if not is_close { return false }
    }
  }

  true
}

// Goes along straight lines between these vertices, and spends as long on each.
pub fn polygon(vertices: [(F64, F64)], t: F64) -> Point {
  sides = vertices.size - 1
  side = (t * F64(sides)).floor().to_int_clamped(0, sides - 1)
  (from, to) = (vertices[side], vertices[side + 1])
  vec2(from.0, from.1).mix(vec2(to.0, to.1), t * F64(sides) - F64(side))
}

pub const letter_z: List<(F64, F64)> = [(0.0, 0.0), (80.0, 0.0), (0.0, 60.0), (80.0, 60.0)]

pub fn alone(refit: Refit, track: [Reading] = []) -> Drawing { [FittedStroke { refit, track }] }

// Reads a number from a line of the report.
pub fn number_after(label: Str, line: Str) -> F64 {
  rest = line.cut_text(label).1 else panic("the line has the label")
  rest.cut(',').0.to_float() else panic("a number follows it")
}

// Short freehand runs, with rests and a few pins, and up to three jumps between them. Most of the
// jumps are ruled lines, but some are too short, or come two in a row.
pub fn with_jumps(seed: Int) -> Samples {
  var rng = random.new(seed)
  var point = vec2(0.0, 0.0), angle = tau * rng.float()
  var samples: List<Sample> = [Sample { point }]
  for run in 0..rng.between(2, 4) {
    if run > 0 {
      angle += (rng.float() - 0.5) * [0.0, 0.5, 5.0][rng.below(3)]
      point += vec2(angle.cos(), angle.sin()) * (15.0 + 400.0 * rng.float())
      samples.push(Sample { point })
      angle += (rng.float() - 0.5) * [0.0, 0.5, 5.0][rng.below(3)]
    }

    for _ in 0..rng.between(0, 8) {
      angle += rng.float() - 0.5
      if rng.below(8) > 0 {
        point += vec2(angle.cos(), angle.sin()) * (1.0 + 6.0 * rng.float())
      }

      samples.push(Sample { point, is_pinned: rng.below(30) == 0 })
    }
  }

  samples
}

// The pen's samples come in close bursts, with a ruled line from each to the next. Its path may be
// straight, bend steadily, or wander.
pub fn in_bursts(seed: Int, count: Size) -> Samples {
  var rng = random.new(seed)
  var point = vec2(0.0, 0.0), angle = tau * rng.float()
  (burst, jump) = ([2, 2, 3, 5][rng.below(4)], 21.0 + 20.0 * rng.float())
  (bend, wander) = [(0.0, 0.03), (0.08, 0.0), (0.2, 0.0), (0.0, 0.5)][seed % 4]

  var samples = List<Sample>()
  for i in 1..=count {
    samples.push(Sample { point })
    if i % burst == 0 { angle += bend + wander * (rng.float() - 0.5) }
    point += vec2(angle.cos(), angle.sin()) * if i % burst == 0 { jump } else { 1.0 }
  }

  samples
}

// A slow model of the rule for a ruled line, for the step from this sample to the next.
pub fn is_ruled(samples: Samples, tolerance: F64, at: Size) -> Bool {
  (from, to) = (samples[at].point, samples[at + 1].point)
  before = samples[..at].last_where(sample => sample.point != from)?.point else from
  after = samples[at + 1..].first_where(sample => sample.point != to)?.point else to
  length = (to - from).length()
  length >= 20.0 * tolerance
    and length >= 10.0 * (from - before).length()
    and length >= 10.0 * (after - to).length()
}

// Walks the curve from each sample to the next, and returns how far it gets from their segment.
pub fn bows(samples: Samples, pieces: [Piece]) -> List<F64> {
  var found = List<F64>()
  for piece in pieces {
    for offset in 1..piece.places.size {
      (from, to) = (samples[piece.first + offset - 1].point, samples[piece.first + offset].point)
      (low, high) = (piece.places[offset - 1], piece.places[offset])
      way = (to - from).normalize_or_zero()

      var farthest = 0.0
      for step in 0..=200 {
        point = piece.curve.at(low + (high - low) * F64(step) / 200.0)
        nearest = from + way * (point - from).dot(way).clamp(0.0, (to - from).length())
        farthest = max(farthest, (point - nearest).length())
      }

      found.push(farthest)
    }
  }

  found
}
