// Strokes for the other tests to fit.
import random
import vectors { vec2 }
import ./stroke { Point, Sample, Samples }

pub fn through(points: [(F64, F64)]) -> Samples {
  points.map(((x, y)) => Sample { point: vec2(x, y) })
}

// Samples a shape evenly from 0 to 1, and moves each coordinate by up to `shake`.
pub fn traced(count: Size, shake: F64, seed: Int, shape: fn(F64) -> Point) -> Samples {
  var rng = random.new(seed), samples = List<Sample>()
  for i in 0..count {
    tremor = vec2(rng.float() - 0.5, rng.float() - 0.5) * (2.0 * shake)
    samples.push(Sample { point: shape(F64(i) / F64(count - 1)) + tremor })
  }

  samples
}

// Three loops, like a handwritten "lll".
pub fn loops(t: F64) -> Point {
  vec2(300.0 * t + 45.0 * (19.0 * t).sin(), 80.0 * (19.0 * t).cos() + 20.0 * (5.0 * t).sin())
}

pub fn wave(t: F64) -> Point { vec2(400.0 * t, 50.0 * (12.0 * t).sin()) }
