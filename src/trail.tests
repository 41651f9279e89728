import math { pi }
import ./testing/cubics { grid_cubic }
import ./testing/pen_strokes { through, traced }

// The pen rests at the start, in the middle and at the end.
fn with_rests() -> Samples {
  through([0.0, 0.0, 1.0, 2.0, 2.0, 2.0, 3.0, 3.0].map(x => (x, 0.0)))
}

test "a rest is one spot, which is pinned if any of its samples is" {
  var samples = with_rests()
  expect Trail(samples).xy == [0.0, 0.0, 1.0, 0.0, 2.0, 0.0, 3.0, 0.0]
  expect Trail(samples).stretches() == [Span { first: 0, last: 3 }]

  for index in [1, 4, 6] { samples[index].is_pinned = true }
  expect Trail(samples).stretches().map(span => (span.first, span.last)) == [(0, 2), (2, 3)]
  expect Trail(samples).spans(Set.of([1])).size == 3
}

test "every sample of a rest gets its spot's place" {
  trail = Trail(with_rests())
  curve = grid_cubic([(0, 0); 4])
  expect trail.over_samples(Piece { first: 0, last: 2, curve, places: [0.0, 0.5, 1.0] })
    == Piece { first: 0, last: 3, curve, places: [0.0, 0.0, 0.5, 1.0] }
  expect trail.over_samples(Piece { first: 2, last: 3, curve, places: [0.0, 1.0] })
    == Piece { first: 3, last: 7, curve, places: [0.0, 0.0, 0.0, 1.0, 1.0] }
}

test "a spot is found at a distance in either direction, but not past the limit" {
  trail = Trail(through(List.filled_by(50, x => (F64(x), 0.0))))
  expect trail.spot_at_distance(20, 49, 10.5) == 31
  expect trail.spot_at_distance(20, 0, 11.0) == 9
  expect trail.spot_at_distance(20, 30, 10.5) is none
  expect trail.spot_at_distance(20, 20, 0.5) is none
}

test "headings follow a circle, even at its ends" {
  trail = Trail(traced(401, 0.0, 0, t => vec2((pi * t).cos(), (pi * t).sin()) * 50.0))
  at = each(0, 100, 200, 400)
  tangent = trail.point(at).perpendicular() / 50.0
  expect (trail.heading(Span { first: 0, last: 400 }, at, 10.0) - tangent).length() < 0.01
}
