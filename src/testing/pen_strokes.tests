// Strokes for the other tests to fit.
import math { tau }
import random
import vectors { vec2 }
import ../stroke { Point, Sample, Samples }

pub fn through(points: [(F64, F64)]) -> Samples {
  points.map(((x, y)) => Sample { point: vec2(x, y) })
}

pub fn pinned(take samples: Samples, pins: [u8]) -> Samples {
  for pin in pins { samples[Int(pin) % samples.size].is_pinned = true }
  samples
}

pub fn moved(samples: Samples, by: Point) -> Samples {
  samples.map(sample => Sample { ..sample, point: sample.point + by })
}

// Draws each stretch from where the last one ended, which is pinned.
pub fn end_to_end(stretches: [Samples]) -> Samples {
  var samples = through([(0.0, 0.0)])
  for stretch in stretches {
    start = samples[samples.size - 1].point
    samples[samples.size - 1].is_pinned = true
    samples += stretch[1..].map(sample => Sample { point: start + sample.point })
  }

  samples
}

// Strokes that are given sample by sample.

pub fn still_pen(count: Size) -> Samples { through(List.filled(count, (3.0, 4.0))) }

pub fn peak() -> Samples { through([(0.0, 0.0), (3.0, 5.0), (6.0, 0.0)]) }

// It turns by 53 degrees, and the old module rounds that off with a single curve.
pub fn bump() -> Samples {
  through([(0.0, 0.0), (4.0, 2.0), (8.0, 4.0), (12.0, 2.0), (16.0, 0.0)])
}

// Its old fit is one piece, which bows by 73 along the ruled line at the top.
pub fn staple() -> Samples {
  through([(0.0, 0.0), (0.0, 9.0), (300.0, 9.0), (300.0, 0.0)])
}

// The pen rests at both ends of the ruled line.
pub fn staple_with_rests() -> Samples { [0, 1, 1, 2, 2, 3].map(at => staple()[at]) }

// The third step is a ruled line, and the rest is freehand.
pub fn line_between_runs() -> Samples {
  through([
    (0.0, 0.0),
    (5.0, 2.0),
    (11.0, 2.0),
    (311.0, 2.0),
    (312.0, -1.0),
    (312.0, -4.0),
    (310.0, -10.0),
    (308.0, -12.0),
  ])
}

// After a pin, it goes on into a staple that's upside down.
pub fn line_then_staple() -> Samples {
  pinned(line_between_runs(), [7]) + through([(308.0, -21.0), (608.0, -21.0), (608.0, -12.0)])
}

// The search can't keep its ruled line straight in as few pieces as the old fit does.
pub fn hard_line() -> Samples {
  through([(0.0, 0.0), (-4.0, 3.0), (-297.0, 214.0), (-301.0, 219.0), (-301.0, 220.0)])
}

// It lies on a gentle arc, but the search's curve has a jog at the fourth sample.
pub fn arc_that_jogs() -> Samples {
  through([(400.0, 400.0), (393.56, 395.23), (348.64, 361.67), (227.97, 268.89), (-1.76, 81.11)])
}

// Strokes that are traced along a shape.

// Samples a shape evenly from 0 to 1, and moves each coordinate by up to `shake`.
pub fn traced(count: Size, shake: F64, seed: Int, shape: fn(F64) -> Point) -> Samples {
  var rng = random.new(seed), samples = List<Sample>()
  for i in 0..count {
    tremor = vec2(rng.float() - 0.5, rng.float() - 0.5) * (2.0 * shake)
    samples.push(Sample { point: shape(F64(i) / F64(count - 1)) + tremor })
  }

  samples
}

// Three loops, like a handwritten "lll".
pub fn loops(t: F64) -> Point {
  vec2(300.0 * t + 45.0 * (19.0 * t).sin(), 80.0 * (19.0 * t).cos() + 20.0 * (5.0 * t).sin())
}

pub fn wave(t: F64) -> Point { vec2(400.0 * t, 50.0 * (12.0 * t).sin()) }

// Goes along straight lines between these vertices, and spends as long on each.
pub fn polygon(vertices: [(F64, F64)], t: F64) -> Point {
  sides = vertices.size - 1
  side = (t * F64(sides)).floor().to_int_clamped(0, sides - 1)
  (from, to) = (vertices[side], vertices[side + 1])
  vec2(from.0, from.1).mix(vec2(to.0, to.1), t * F64(sides) - F64(side))
}

// Its corners are at the samples 50 and 100.
pub fn traced_z(shake: F64 = 0.0, seed: Int = 0) -> Samples {
  traced(151, shake, seed, t => polygon([(0.0, 0.0), (80.0, 0.0), (0.0, 60.0), (80.0, 60.0)], t))
}

// Strokes that are generated.

// On so small a grid, a generated stroke often rests, retraces itself and crosses itself.
pub type Cell = Int where 0 <= it <= 7
pub data Jot { x: Cell, y: Cell }
pub type Scribble = List<Jot> where 1 <= it.size <= 30

pub fn scribbled(jots: Scribble, cell_size: F64) -> Samples {
  through(jots.map(jot => (F64(jot.x) * cell_size, F64(jot.y) * cell_size)))
}

pub table Zoom | cell_size: F64 {
  blurred      | 0.3
  close        | 1.0
  clear        | 5.0
  sparse       | 40.0
}

// A straight stroke that's so quick that it has few samples. The pen trembles at both ends.
pub fn flick(seed: Int) -> Samples {
  var rng = random.new(seed)
  (angle, length, steps) = (tau * rng.float(), 100.0 + 500.0 * rng.float(), rng.between(3, 6))
  shares = List.filled(rng.between(1, 4), 0.0)
    + List.filled_by(steps - 1, i => 0.5 - 0.5 * (tau / 2.0 * F64(i + 1) / F64(steps)).cos())
    + List.filled(rng.between(1, 4), 1.0)

  shares.map(share => {
    tremor = vec2(rng.float() - 0.5, rng.float() - 0.5) * 1.6
    Sample { point: vec2(angle.cos(), angle.sin()) * (length * share) + tremor }
  })
}

// A gentle arc that's drawn faster and faster, so its few samples get farther and farther apart.
pub fn quick_arc(seed: Int) -> Samples {
  var rng = random.new(seed)
  (start, turn, length) = (tau * rng.float(), rng.float() - 0.5, 100.0 + 500.0 * rng.float())
  haste = 1.0 + 2.5 * rng.float()
  traced(rng.between(4, 9), 0.3 * rng.float(), seed, t => {
    share = t.pow(haste)
    angle = start + turn * share
    vec2(angle.cos(), angle.sin()) * (length * share)
  })
}

// Short freehand runs, with rests and a few pins, and up to three jumps between them. Most of the
// jumps are ruled lines, but some are too short, or come two in a row.
pub fn with_jumps(seed: Int) -> Samples {
  var rng = random.new(seed)
  var point = vec2(0.0, 0.0), angle = tau * rng.float()
  var samples: List<Sample> = [Sample { point }]
  for run in 0..rng.between(2, 4) {
    if run > 0 {
      angle += (rng.float() - 0.5) * [0.0, 0.5, 5.0][rng.below(3)]
      point += vec2(angle.cos(), angle.sin()) * (15.0 + 400.0 * rng.float())
      samples.push(Sample { point })
      angle += (rng.float() - 0.5) * [0.0, 0.5, 5.0][rng.below(3)]
    }

    for _ in 0..rng.between(0, 8) {
      angle += rng.float() - 0.5
      if rng.below(8) > 0 {
        point += vec2(angle.cos(), angle.sin()) * (1.0 + 6.0 * rng.float())
      }

      samples.push(Sample { point, is_pinned: rng.below(30) == 0 })
    }
  }

  samples
}

// The pen's samples come in close bursts, with a ruled line from each to the next. Its path may be
// straight, bend steadily, or wander.
pub fn in_bursts(seed: Int, count: Size) -> Samples {
  var rng = random.new(seed)
  var point = vec2(0.0, 0.0), angle = tau * rng.float()
  (burst, jump) = ([2, 2, 3, 5][rng.below(4)], 21.0 + 20.0 * rng.float())
  (bend, wander) = [(0.0, 0.03), (0.08, 0.0), (0.2, 0.0), (0.0, 0.5)][seed % 4]

  var samples = List<Sample>()
  for i in 1..=count {
    samples.push(Sample { point })
    if i % burst == 0 { angle += bend + wander * (rng.float() - 0.5) }
    point += vec2(angle.cos(), angle.sin()) * if i % burst == 0 { jump } else { 1.0 }
  }

  samples
}
