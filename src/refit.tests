import json
import random
import sim
import tasks
import vectors { vec2 }
import ./choice { whole_curve }
import ./corners
import ./measure
import ./output
import ./proposal { usual_curve }
import ./stroke { Sample }
import ./swing
import ./testing/fake_fitters { NeighborsOnly }
import ./testing/pen_strokes {
  Scribble, Zoom, arc_that_jogs, bump, end_to_end, flick, hard_line, line_between_runs,
  line_then_staple, loops, moved, pinned, quick_arc, scribbled, staple, through, traced, traced_z,
  with_jumps,
}
import ./testing/reports { has_warning, lone_drawing, named_steps }
import ./testing/slow_models {
  bows, is_smooth, keeps_lines, pinned_joins, ruled_steps, spread, stays_close, walked_straying,
}
import ./trail { Trail }
import ./written { WrittenStroke }

test "any scribble keeps the rules, by an independent measure" (
  jots: Scribble,
  zoom: Zoom,
  pins: List<u8>,
) {
  samples = pinned(scribbled(jots, zoom.cell_size), pins.first_items(3))
  refit = Refit(samples, 1.0)
  pieces = refit.fit.pieces

  expect refit.is_old_valid() and pieces.size <= refit.old_pieces.size
  expect measure.errors(measure.distances(samples, pieces)).largest <= 1.0 + 1e-9

  var corner_joins = List<Size>()
  for k in 1..pieces.size {
    if refit.fit.ends_in_corner(k - 1) {
      corner_joins.push(pieces[k].first)
    } else {
      expect is_smooth(pieces[k - 1].curve, pieces[k].curve)
    }
  }

  expect corner_joins == (pinned_joins(samples) + refit.detected[..refit.fit.corners.size]).sorted()
}

test "the old fit is the old module's own, at the same tolerance" {
  (samples, tolerance) = (traced(200, 0.5, 1, loops), each(0.2, 1.0, 5.0))
  expect Refit(samples, tolerance).old_pieces == fitter.old_pieces(samples, tolerance)
}

test "a Z is three pieces that meet at its corners" {
  refit = Refit(traced_z(0.3, each(0..5)), 1.0)
  expect refit.fit.pieces.map(piece => piece.last) == [50, 100, 150]
  expect refit.old_pieces.size > 3
}

test "a pin makes a join even on a straight line, and only one where the pen rested" {
  line = through([0.0, 5.0, 10.0, 10.0, 10.0, 15.0, 20.0].map(x => (x, 0.0)))
  refit = Refit(pinned(line, [0, 2, 3, 4, 6]), 1.0)
  expect refit.fit.pieces.map(piece => piece.curve.end) == [vec2(10.0, 0.0), vec2(20.0, 0.0)]
  expect refit.old_pieces.size == 2
}

test "an old fit that's too short to be valid sets no limit" {
  samples = traced(100, 0.0, 0, loops)
  careless = fitter.old_pieces(samples, 1000.0)
  Fitter.fit_stroke.answer_next(careless)

  refit = Refit(samples, 1.0)
  expect careless.size == 1 and not refit.is_old_valid()
  expect refit.fit.pieces.size > 1
    and measure.errors(measure.distances(samples, refit.fit.pieces)).largest <= 1.0
}

test "a valid old fit is kept if the search can't match it" {
  samples = traced(100, 0.0, 0, loops)

  // This fitter is so poor that the search is left with a piece for each pair of neighbors.
  with Fitter = NeighborsOnly { old_answer: fitter.old_pieces(samples, 1.0) } {
    refit = Refit(samples, 1.0)
    expect refit.fit.pieces == refit.old_pieces
  }
}

test "an old fit that's kept is smooth, and has none of the corners that were detected" {
  samples = traced_z()
  with Fitter = NeighborsOnly { old_answer: fitter.old_pieces(samples, 1.0) } {
    refit = Refit(samples, 1.0)
    pieces = refit.fit.pieces
    expect pieces == refit.old_pieces

    // It has a join at each of them, but rounds it off.
    expect refit.detected.sorted() == [50, 100] and refit.fit.corners.is_empty()
    expect refit.detected.all(corner => pieces.any(piece => piece.first == corner))
    for k in 1..pieces.size {
      expect is_smooth(pieces[k - 1].curve, pieces[k].curve) and not refit.fit.ends_in_corner(k - 1)
    }
  }
}

test "a valid old fit with a kink is written if the search can't match it" {
  samples = through([(0.0, 0.0), (5.0, 0.0), (10.0, 0.0), (15.0, 2.0), (20.0, 4.0)])
  old_answer = Refit(pinned(samples, [2]), 1.0).old_pieces
  with Fitter = NeighborsOnly { old_answer } {
    refit = Refit(samples, 1.0)
    expect refit.fit.pieces == old_answer and refit.fit.ends_in_corner(0)
    expect output.report(lone_drawing(refit)).lines().has("corners: 0 detected, 0 kept")
  }
}

// An old fit that was cut at pins has kinks there, once the pins are gone.
test "any valid old fit that's unmatched is written, with just its kinks marked" (
  jots: Scribble,
  zoom: Zoom,
  cuts: List<u8>,
) {
  samples = scribbled(jots, zoom.cell_size)
  trail = Trail(samples)
  old_answer = Refit(pinned(samples, cuts.first_items(3)), 1.0).old_pieces
  if old_answer.size >= trail.spots.size - 1 { return }

  with Fitter = NeighborsOnly { old_answer } {
    refit = Refit(samples, 1.0)
    if spread(samples) < 1.0 and old_answer.size > 1 {
      expect refit.fit.pieces.size == 1  // It's a tap.
      return
    }

    expect refit.fit.pieces == old_answer and refit.fit.corners.is_empty()
    expect refit.detected.size == corners.detect(trail, 1.0).size

    written = json.decode<WrittenStroke>(output.curves(lone_drawing(refit))).pieces
    for k in 1..written.size {
      is_kink = not is_smooth(old_answer[k - 1].curve, old_answer[k].curve)
      expect written[k - 1].ends_in_corner == is_kink
    }
  }
}

// The search's pieces are within the limit, with or without an old fit, and they have a kink.
test "a fitter that ignores the search's directions stops the program" {
  samples = through([(0.0, 0.0), (10.0, 0.0), (20.0, 5.0)])
  straight = fitter.old_pieces(samples[..2], 1.0)
    + fitter.old_pieces(samples[1..], 1.0).map(piece => Piece { ..piece, first: 1, last: 2 })

  old_answer = if each(false, true) { straight } else { [] }
  expect is_valid(samples, 1.0, straight)
  sim.allow_panics(1)
  with Fitter = NeighborsOnly { old_answer } {
    expect tasks.isolated(() => Refit(samples, 1.0)) fails tasks.StopReport { .. }
  }
}

test "the extremes of size and tolerance are fitted" (jots: Scribble) {
  cell_size = each(5e-324, 1e-160, 1e-100, 1.0, 1e99)
  tolerance = each(1e-100, 1.0, 1e100)
  refit = Refit(scribbled(jots, cell_size), tolerance)
  expect refit.is_old_valid() and refit.fit.pieces.size <= refit.old_pieces.size
}

// Floats near 1e16 are 2 apart, so handles there are rounded askew, or away altogether.
test "rounding isn't taken for a kink in either fit" (jots: Scribble, zoom: Zoom) {
  offset = each(1e9, 1e13, 1e15, 1e16, 1e17)
  samples = moved(scribbled(jots, zoom.cell_size), vec2(offset, -offset))
  refit = Refit(samples, each(1e-6, 1.0))
  expect Fit.checked(samples, refit.fit.tolerance, refit.old_pieces, Set()) is not none
}

// A power of two changes no digits, so any difference comes from a length that isn't in tolerances.
test "the same drawing in other units gets the same joins and corners" (
  jots: Scribble,
  zoom: Zoom,
) {
  unit = each(1.0 / 1024.0, 1024.0)
  plain = Refit(scribbled(jots, zoom.cell_size), 1.0)
  scaled = Refit(scribbled(jots, zoom.cell_size * unit), unit)
  expect scaled.detected == plain.detected and scaled.fit.corners == plain.fit.corners
  expect scaled.fit.pieces.map(piece => piece.places) == plain.fit.pieces.map(piece => piece.places)
}

// The pen goes 470 units in a straight line, and trembles as it stops. The old fit shoots 520 past.
test "a flick doesn't fly off past its end" {
  samples = through([
    (0.0, 0.0),
    (-10.0, -98.0),
    (-38.0, -367.0),
    (-48.0, -465.0),
    (-49.0, -464.0),
    (-48.0, -464.0),
    (-48.0, -465.0),
  ])

  refit = Refit(samples, 1.0)
  expect refit.is_old_valid() and refit.old_pieces.size == 2
  for piece in refit.fit.pieces {
    for step in 0..=100 { expect piece.curve.at(F64(step) / 100.0).y > -470.0 }
  }
}

// Most of these flicks' old fits swing wide, and a few of those have very few pieces.
test "the finished curve of a flick stays close to it, whichever fit it comes from" {
  set_time_limit(120s)
  var wide = List<Int>()
  for seed in 0..1000 {
    samples = flick(seed)
    if not Refit(samples, 1.0).fit.pieces.all(piece => stays_close(samples, 1.0, piece)) {
      wide.push(seed)
    }
  }

  expect wide == []
}

test "a line that's ruled between two freehand runs stays straight" {
  samples = line_between_runs()
  refit = Refit(samples, 1.0)
  expect bows(samples, refit.fit.pieces)[2] <= 1.0
  expect refit.fit.pieces.size <= 3 and not has_warning(refit)
}

// Pins at the lines' ends show that there's room, and so does an old fit with no warning.
test "every ruled line is straight wherever the limit on pieces is known to allow it" {
  set_time_limit(120s)
  var with_room = 0
  for seed in 0..300 {
    samples = with_jumps(seed)
    refit = Refit(samples, 1.0)
    expect refit.is_old_valid() and refit.fit.pieces.size <= refit.old_pieces.size

    ends = ruled_steps(samples).flat_map(at => [u8(at), u8(at + 1)])
    swings_wide = refit.old_pieces.any(piece => swing.swings_wide(samples, 1.0, piece))
    if Refit(pinned(samples, ends), 1.0).fit.pieces.size <= refit.old_pieces.size
        or (keeps_lines(samples, refit.old_pieces) and not swings_wide) {
      with_room += 1
      expect keeps_lines(samples, refit.fit.pieces)
    }
  }

  expect with_room >= 100
}

test "with no valid old fit, every ruled line is straight" {
  samples = with_jumps(each(0..100))
  Fitter.fit_stroke.answer_next([])
  refit = Refit(samples, 1.0)
  expect not refit.is_old_valid()
  expect keeps_lines(samples, refit.fit.pieces) and not has_warning(refit)
}

test "a corner at a ruled line's end is counted once as detected and kept, and no other is new" {
  var new_corners = 0
  for seed in 0..150 {
    samples = with_jumps(seed)
    (refit, trail) = (Refit(samples, 1.0), Trail(samples))
    turns = trail.first_samples_of(corners.detect(trail, 1.0)).keys()
    ends = ruled_steps(samples).flat_map(at => [samples[at].point, samples[at + 1].point])
    expect refit.detected[..turns.size] == turns
    for corner in refit.detected[turns.size..] {
      expect ends.has(samples[corner].point) and not turns.has(corner)
      expect refit.fit.corners.has(corner)
      new_corners += 1
    }

    var marked = List<Size>()
    for k, piece in refit.fit.pieces {
      if refit.fit.ends_in_corner(k) { marked.push(piece.last) }
    }

    expect marked == (pinned_joins(samples) + refit.fit.corners.keys()).sorted()
  }

  expect new_corners >= 50
}

test "where no bent stretch can be straightened, the curve is the one that ignores the lines" {
  var bent = 0
  for seed in 0..150 {
    samples = with_jumps(seed)
    (refit, job) = (Refit(samples, 1.0), Job(samples, 1.0))
    if keeps_lines(samples, refit.fit.pieces) { continue }

    usual = whole_curve(Job { ..job, lines: Set() }).pieces
    (before, after) = (bows(samples, usual), bows(samples, refit.fit.pieces))
    is_mended = job.trail.stretches().any(span => {
      (first, last) = job.trail.sample_range(span)
      lines = ruled_steps(samples).filter(at => first <= at < last)
      lines.any(at => before[at] > 1.0) and lines.all(at => after[at] <= 1.0)
    })

    if is_mended { continue }
    bent += 1
    expect refit.fit.pieces == usual
  }

  expect bent > 0
}

test "the old fit is the result if only it keeps the ruled lines straight" {
  samples = hard_line()
  (refit, usual) = (Refit(samples, 1.0), usual_curve(Job(samples, 1.0)))
  expect usual is some(bent) and not keeps_lines(samples, bent.pieces)
  expect refit.fit.pieces == refit.old_pieces and keeps_lines(samples, refit.fit.pieces)
}

// Within a tenth of the limit, either curve is right.
test "the old fit replaces just a curve that gains nothing and strays farther by the tolerance" {
  set_time_limit(120s)
  var replaced = 0, kept = 0
  for seed in 0..1000 {
    samples = if seed % 3 == 0 {
      pinned(quick_arc(seed), [u8.wrap(seed / 3)])
    } else {
      quick_arc(seed)
    }

    refit = Refit(samples, 1.0)
    old_pieces = refit.old_pieces
    found = usual_curve(Job(samples, 1.0)) else continue
    if not keeps_lines(samples, found.pieces) { continue }

    gains = found.pieces.size < old_pieces.size or not found.corners.is_empty()
    old_is_warned = not keeps_lines(samples, old_pieces)
      or old_pieces.any(piece => swing.swings_wide(samples, 1.0, piece))

    farther = walked_straying(samples, found.pieces) - walked_straying(samples, old_pieces)
    if gains or old_is_warned or farther < 0.9 {
      kept += 1
      expect refit.fit.pieces == found.pieces
    } else if farther > 1.1 {
      replaced += 1
      expect refit.fit.pieces == old_pieces and not has_warning(refit)
    }
  }

  expect replaced >= 10 and kept >= 100
}

test "an old fit with a kink away from a pin doesn't replace a curve that strays" {
  samples = arc_that_jogs()
  var kinked = fitter.old_pieces(samples, 1.0)
  kinked[1].curve.start_handle.y += 0.5
  Fitter.fit_stroke.answer_next(kinked)

  refit = Refit(samples, 1.0)
  expect refit.is_old_valid() and refit.fit.pieces.size == 2 and not refit.fit.ends_in_corner(0)
  expect walked_straying(samples, refit.fit.pieces) > walked_straying(samples, kinked) + 10.0
}

test "a ruled line that can't be straightened doesn't bend one across a pin" {
  samples = line_then_staple()
  refit = Refit(samples, 1.0)
  expect bows(samples, refit.fit.pieces)[2] <= 1.0
  expect refit.fit.pieces.size <= 4 and named_steps(refit) == [8]
}

// A staple's one old piece can't keep its line straight, and a bump needs another stretch's spare
// piece to keep its corner.
fn tight_stretch(seed: Int) -> Samples {
  var rng = random.new(seed)
  match rng.below(5) {
    0 | 1 => staple()
    2 => bump()
    else => with_jumps(seed).map(sample => Sample { point: sample.point })
  }
}

test "a stretch between pins keeps its ruled lines straight if it does when it's run alone" {
  set_time_limit(120s)
  var beside_a_bent_line = 0
  for seed in 0..120 {
    stretches = List.filled_by(4, k => tight_stretch(4 * seed + k))
    samples = end_to_end(stretches)
    refit = Refit(samples, 1.0)
    expect refit.is_old_valid() and refit.fit.pieces.size <= refit.old_pieces.size

    walked = bows(samples, refit.fit.pieces)
    var first = 0
    for stretch in stretches {
      last = first + stretch.size - 1
      own: Samples = copy samples[first..last + 1]
      lines = ruled_steps(samples).filter(at => first <= at < last)
      if not lines.is_empty()
          and lines == ruled_steps(own).map(at => first + at)
          and keeps_lines(own, Refit(own, 1.0).fit.pieces) {
        expect lines.all(at => walked[at] <= 1.0 + 1e-9)
        if has_warning(refit) { beside_a_bent_line += 1 }
      }

      first = last
    }
  }

  expect beside_a_bent_line >= 10
}

test "a corner gives back the piece that another stretch needs for its ruled line" {
  ruled_run = through([(0.0, 0.0), (2.0, 4.0), (5.0, 7.0), (77.0, 140.0)])
  samples = end_to_end([bump(), ruled_run, staple()])
  (refit, usual) = (Refit(samples, 1.0), usual_curve(Job(samples, 1.0)))
  expect usual is some(bent) and bent.corners.has(2)
  expect not refit.fit.corners.has(2) and named_steps(refit) == [8]
}

test "a stretch isn't straightened with an old fit that has a kink" {
  first = hard_line()
  var kinked = fitter.old_pieces(first, 1.0)
  kinked[1].curve.start_handle.y += 0.01
  expect is_valid(first, 1.0, kinked) and keeps_lines(first, kinked)

  samples = end_to_end([first, staple(), staple()])
  expect named_steps(Refit(samples, 1.0)) == [5, 8]
  Fitter.fit_stroke.answer_next(kinked)
  expect named_steps(Refit(samples, 1.0)) == [1, 5, 8]
}

// Returns the pieces that the search settles on, for a stroke with no ruled line or corner.
fn searched_pieces(refit: Refit) -> List<Piece> {
  job = Job(refit.fit.samples, refit.fit.tolerance)
  whole_curve(Job { ..job, corner_spots: [], lines: Set() }).pieces
}

test "any tap is one piece with no warning, and that's the search's if it found one" (
  jots: Scribble,
) {
  (cell_size, offset) = (each(1.0, 0.1), each(0.0, 1e6))
  samples = moved(scribbled(jots, cell_size), vec2(offset, -offset))
  refit = Refit(samples, max(spread(samples), 0.01) * each(1.000001, 1.3))
  expect refit.fit.pieces.size == 1 and not has_warning(refit)
  expect measure.errors(measure.distances(samples, refit.fit.pieces)).largest <= refit.fit.tolerance

  found = searched_pieces(refit)
  expect found.size > 1 or refit.fit.pieces == found
}

test "a stroke with a pin, or a sample that's the whole tolerance from the middle, is no tap" {
  square = [(0.0, 0.0), (6.0, 8.0), (6.0, 0.0), (0.0, 8.0)]
  samples = through(List.filled_by(24, i => square[i % 4]))
  refit = each(Refit(samples, 5.0), Refit(pinned(samples, [0]), 5.01))
  expect refit.fit.pieces.size > 1 and refit.fit.pieces == searched_pieces(refit)
}

test "a tap that's within the tolerance by only its last digit still keeps the rules" (
  jots: Scribble,
) {
  samples = moved(scribbled(jots, 0.1), vec2(100.0, 100.0))
  tolerance = max(spread(samples), 0.01).nextafter(1.0)
  refit = Refit(samples, tolerance)
  expect refit.fit.pieces.size == 1 or refit.fit.pieces == searched_pieces(refit)
}
