import math { tau }
import vectors { vec2 }
import ./stroke { Samples }
import ./testing/pen_strokes {
  Scribble, Zoom, loops, polygon, scribbled, through, traced, traced_z, wave,
}

fn corners_of(samples: Samples) -> List<Int> { detect(Trail(samples), 1.0) }

fn bent(degrees: F64) -> List<(F64, F64)> {
  angle = degrees.to_radians()
  [(-50.0, 0.0), (0.0, 0.0), (50.0 * angle.cos(), 50.0 * angle.sin())]
}

test "a sharp turn is one corner, at its very tip" {
  vertices = bent(each(50.0, -50.0, 90.0, 150.0, 180.0))
  expect corners_of(traced(101, 0.0, 0, t => polygon(vertices, t))) == [50]
}

test "a pen that doubles back turns at the tip, however densely it's sampled" {
  half = each(20, 70, 130, 333, 1000)
  expect corners_of(traced(2 * half + 1, 0.0, 0, t => polygon(bent(180.0), t))) == [half]
}

test "a gentle turn isn't a corner" {
  expect corners_of(traced(101, 0.0, 0, t => polygon(bent(40.0), t))) == []
}

test "corners are found through a shaking hand" {
  found = corners_of(traced_z(0.5, each(0..20))).sorted()
  expect found.size == 2 and (found[0] - 50).abs() <= 1 and (found[1] - 100).abs() <= 1
}

test "smooth handwriting has no corners, even with a shaking hand" {
  seed = each(0..20)
  expect corners_of(traced(600, 0.5, seed, loops)) == []
  expect corners_of(traced(600, 0.5, seed, wave)) == []
}

test "a circle has no corners, however small or sparsely sampled" {
  (radius, count) = (each(4.0, 7.0, 100.0), each(7, 100))
  expect corners_of(traced(count, 0.0, 0, t => vec2((tau * t).cos(), (tau * t).sin()) * radius))
    == []
}

test "a pause at a corner is still one corner" {
  stroke = traced(101, 0.0, 0, t => polygon(bent(90.0), t))
  pause = traced(200, 0.4, 1, _ => vec2(0.0, 0.0))
  [corner] = corners_of(stroke[..50] + pause + stroke[51..]) else panic("there's one corner")
  expect 50 <= corner < 250
}

test "the sharpest corner comes first" {
  expect corners_of(through([(0.0, 0.0), (50.0, 0.0), (50.0, 50.0), (60.0, 0.0)])) == [2, 1]
}

test "a pin beside a corner takes its place" {
  var samples = traced(101, 0.0, 0, t => polygon(bent(90.0), t))
  samples[each(48, 50, 52)].is_pinned = true
  expect corners_of(samples) == []
}

// From a little before the tip, there's room for an arm that cuts across such a hook.
test "a hook that's shorter than an arm isn't a corner, at an end or at a pin" {
  length = each(4.5, 5.5, 6.0)
  line = traced(101, 0.0, 0, t => vec2(50.0 * t, 0.0))
  var samples = line + traced(13, 0.0, 0, t => vec2(50.0, length * t))[1..]
  if each(false, true) {
    samples[samples.size - 1].is_pinned = true
    samples += through([(50.0, 50.0)])
  }

  count = if length < 6.0 { 0 } else { 1 }
  expect corners_of(samples).size == count and corners_of(samples.reversed()).size == count
}

// Has a sample only where it turns. Each leg is a turn in degrees, and then a length.
fn walked(legs: [(F64, F64)]) -> Samples {
  var points: List<(F64, F64)> = [(0.0, 0.0)], degrees = 0.0
  for (turn, length) in legs {
    degrees += turn
    (x, y) = points[points.size - 1]
    points.push((x + length * degrees.to_radians().cos(), y + length * degrees.to_radians().sin()))
  }

  through(points)
}

test "a corner turns at least 45 degrees" {
  side = each(1.0, -1.0)
  expect corners_of(walked([(0.0, 50.0), (45.01 * side, 50.0)])) == [1]
  expect corners_of(walked([(0.0, 50.0), (44.99 * side, 50.0)])) == []
}

test "an arm is six tolerances long, whatever the tolerance" {
  tolerance = each(0.001, 0.3, 1.0, 2.5, 1000.0)
  (enough, too_short) = (6.01 * tolerance, 5.99 * tolerance)
  expect detect(Trail(walked([(0.0, enough), (90.0, enough)])), tolerance) == [1]
  expect detect(Trail(walked([(0.0, too_short), (90.0, enough)])), tolerance) == []
  expect detect(Trail(walked([(0.0, enough), (90.0, too_short)])), tolerance) == []
}

// The turn is 90 degrees. Half an arm beyond the bend is enough to tell it by.
test "a stroke may bend on by a third of a corner's turn, and back by more" {
  (bend, is_corner) = each((29.9, true), (30.1, false), (-44.0, true))
  (side, beyond) = (each(1.0, -1.0), each(3.1, 50.0))
  samples = walked([(0.0, 50.0), (90.0 * side, 7.0), (bend * side, beyond)])
  expect corners_of(samples).has(1) == is_corner
  expect corners_of(samples.reversed()).has(2) == is_corner
}

// A power of two scales a float with no rounding.
test "the corners don't depend on the stroke's units" (jots: Scribble, zoom: Zoom) {
  scale = each(1.0 / 1024.0, 4.0, 1024.0)
  expect detect(Trail(scribbled(jots, zoom.cell_size * scale)), scale)
    == corners_of(scribbled(jots, zoom.cell_size))
}

// A mouse goes down and to the left, and steps sideways by a pixel on the way. At (-305, -74), the
// arms are only 7 degrees out of line.
test "a corner isn't moved to a spot that hardly turns" {
  samples = through([
    (-252.0, -12.0),
    (-303.0, -74.0),
    (-305.0, -74.0),
    (-306.0, -75.0),
    (-307.0, -77.0),
    (-308.0, -77.0),
    (-308.0, -79.0),
    (-308.0, -80.0),
    (-309.0, -82.0),
    (-309.0, -84.0),
  ])

  expect not detect(Trail(samples), 0.5).has(2)
}

// Walks out along each arm a spot at a time, and returns the angle between the two.
fn degrees_turned(trail: Trail, at: Int, arm: F64) -> F64 {
  apex = trail.point(at)
  before = trail.spots[..at].last_where(spot => (spot.point - apex).length() >= arm)
    else panic("there's an arm before a corner")
  after = trail.spots[at..].first_where(spot => (spot.point - apex).length() >= arm)
    else panic("there's an arm after a corner")

  (arriving, leaving) = (apex - before.point, after.point - apex)
  cosine = arriving.dot(leaving) / (arriving.length() * leaving.length())
  cosine.clamp(-1.0, 1.0).acos().to_degrees()
}

test "each corner of a mouse stroke turns 45 degrees at its own spot, and the sharpest is first" {
  var samples = traced(600, 0.4, each(0..20), wave)
  for edit sample in samples {
    sample.point = vec2(sample.point.x.round(), sample.point.y.round())
  }

  trail = Trail(samples)
  angles = detect(trail, 0.4).map(corner => degrees_turned(trail, corner, 2.4))
  expect angles.size > 0 and angles.all(angle => angle >= 45.0 - 1e-9)
  for k in 1..angles.size { expect angles[k - 1] >= angles[k] - 1e-9 }
}

test "each corner of a scribble keeps the whole rule at its own spot" (jots: Scribble, zoom: Zoom) {
  trail = Trail(scribbled(jots, zoom.cell_size))
  span = Span { first: 0, last: trail.spots.size - 1 }
  for corner in detect(trail, 0.5) {
    expect turn_at(trail, span, corner, 3.0) is some(turn) and is_deliberate(trail, turn, 3.0)
  }
}
