import math { tau }
import vectors { vec2 }
import ./drawings { letter_z, loops, polygon, through, traced, wave }
import ./stroke { Samples }

fn corners_of(samples: Samples) -> List<Int> { detect(Trail(samples), 1.0) }

fn bent(degrees: F64) -> List<(F64, F64)> {
  angle = degrees.to_radians()
  [(-50.0, 0.0), (0.0, 0.0), (50.0 * angle.cos(), 50.0 * angle.sin())]
}

test "a sharp turn is one corner, at its very tip" {
  vertices = bent(each(50.0, -50.0, 90.0, 150.0, 180.0))
  expect corners_of(traced(101, 0.0, 0, t => polygon(vertices, t))) == [50]
}

test "a pen that doubles back turns at the tip, however densely it's sampled" {
  half = each(20, 70, 130, 333, 1000)
  expect corners_of(traced(2 * half + 1, 0.0, 0, t => polygon(bent(180.0), t))) == [half]
}

test "a gentle turn isn't a corner" {
  expect corners_of(traced(101, 0.0, 0, t => polygon(bent(40.0), t))) == []
}

test "corners are found through a shaking hand" {
  found = corners_of(traced(151, 0.5, each(0..20), t => polygon(letter_z, t))).sorted()
  expect found.size == 2 and (found[0] - 50).abs() <= 1 and (found[1] - 100).abs() <= 1
}

test "smooth handwriting has no corners, even with a shaking hand" {
  seed = each(0..20)
  expect corners_of(traced(600, 0.5, seed, loops)) == []
  expect corners_of(traced(600, 0.5, seed, wave)) == []
}

test "a circle has no corners, however small or sparsely sampled" {
  (radius, count) = (each(4.0, 7.0, 100.0), each(7, 100))
  expect corners_of(traced(count, 0.0, 0, t => vec2((tau * t).cos(), (tau * t).sin()) * radius))
    == []
}

test "a pause at a corner is still one corner" {
  stroke = traced(101, 0.0, 0, t => polygon(bent(90.0), t))
  pause = traced(200, 0.4, 1, _ => vec2(0.0, 0.0))
  [corner] = corners_of(stroke[..50] + pause + stroke[51..]) else panic("there's one corner")
  expect 50 <= corner < 250
}

test "the sharpest corner comes first" {
  expect corners_of(through([(0.0, 0.0), (50.0, 0.0), (50.0, 50.0), (60.0, 0.0)])) == [2, 1]
}

test "a pin beside a corner takes its place" {
  var samples = traced(101, 0.0, 0, t => polygon(bent(90.0), t))
  samples[each(48, 50, 52)].is_pinned = true
  expect corners_of(samples) == []
}

// From a little before the tip, there's room for an arm that cuts across such a hook.
test "a hook that's shorter than an arm isn't a corner, at an end or at a pin" {
  length = each(4.5, 5.5, 6.0)
  line = traced(101, 0.0, 0, t => vec2(50.0 * t, 0.0))
  var samples = line + traced(13, 0.0, 0, t => vec2(50.0, length * t))[1..]
  if each(false, true) {
    samples[samples.size - 1].is_pinned = true
    samples += through([(50.0, 50.0)])
  }

  count = if length < 6.0 { 0 } else { 1 }
  expect corners_of(samples).size == count and corners_of(samples.reversed()).size == count
}
