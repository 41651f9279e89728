import vectors { vec2 }
import ./refit { Refit }
import ./stroke { Sample, Samples }
import ./testing/pen_strokes { bump, through }
import ./testing/slow_models { keeps_lines }

fn within(limit: Int, job: Job) -> Proposal? { usual_curve(Job { ..job, limit }) }

test "a corner is given up if the old fit does without it" {
  refit = Refit(bump(), 1.0)
  expect refit.old_pieces.size == 1 and refit.fit.pieces.size == 1
  expect refit.detected == [2] and refit.fit.corners.is_empty()
}

test "the bluntest corner is the first to be given up" {
  job = Job(bump() + through([(16.0, 20.0)]), 1.0)
  expect job.corner_spots == [4, 2]
  expect within(3, job)?.corners == Set.of([4, 2])
  expect within(2, job)?.corners == Set.of([4])
  expect within(2, job)?.pieces.map(piece => piece.last) == [4, 5]
  expect within(0, job) is none
}

// Each bump is pinned at its ends, and has a blunt corner that the old fit does without. The right
// angle after them takes two pieces in either fit.
fn bumps_and_a_right_angle(bumps: Size) -> Samples {
  var samples = through(
    List.filled_by(4 * bumps, i => (F64(4 * i), [0.0, 2.0, 4.0, 2.0][i % 4]))
      + List.filled_by(21, i => (F64(16 * bumps + 5 * min(i, 10)), F64(5 * max(i - 10, 0))))
  )

  for k in 1..=bumps { samples[4 * k].is_pinned = true }
  samples
}

test "a right angle isn't given up along with three blunt corners" {
  refit = Refit(bumps_and_a_right_angle(3), 1.0)
  expect refit.old_pieces.size == 5 and refit.detected.size == 4
  expect refit.fit.corners == Set.of([22])
}

test "each piece to spare keeps one more corner, however many there are" {
  bumps = each(1..=12)
  job = Job(bumps_and_a_right_angle(bumps), 1.0)
  for spare in 0..=bumps {
    expect within(bumps + 2 + spare, job)?.corners.size == 1 + spare
  }
}

// One piece is enough for this arc, but a light search doesn't find it.
test "a short stroke's many ruled lines are straightened, even if it takes the usual search" {
  set_time_limit(120s)
  var point = vec2(0.0, 0.0), samples = List<Sample>()
  for i in 0..100 {
    samples.push(Sample { point })
    angle = 0.01 * F64(i + 1)
    point += vec2(angle.cos(), angle.sin()) * if i % 5 == 4 { 40.0 } else { 1.0 }
  }

  job = Job(samples, 1.0)
  expect search_within_limit(job, :light, [], LineSpots.of(job.trail, job.lines)) is none
  expect keeps_lines(samples, Refit(samples, 1.0).fit.pieces)
}
