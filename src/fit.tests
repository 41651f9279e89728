import vectors { vec2 }
import ./testing/cubics { straight_cubic }
import ./testing/pen_strokes { through }

// The second sample is exactly 1 from the first of `two_lines`.
fn elbow() -> Samples {
  through([(0.0, 0.0), (3.0, 1.0), (6.0, 0.0), (6.0, 3.0), (6.0, 6.0)])
}

fn line(first: Size, start: Point, end: Point) -> Piece {
  Piece { first, last: first + 2, curve: straight_cubic(start, end), places: [0.0, 0.5, 1.0] }
}

fn two_lines() -> List<Piece> {
  [line(0, vec2(0.0, 0.0), vec2(6.0, 0.0)), line(2, vec2(6.0, 0.0), vec2(6.0, 6.0))]
}

test "a sample may be at the tolerance, but not beyond it" {
  expect Fit.checked(elbow(), 1.0, two_lines(), Set.of([2])) is not none
  expect Fit.checked(elbow(), 0.999, two_lines(), Set.of([2])) is none
}

test "a pin is kept only by a join or an end" {
  pinned = each(0..5)
  var samples = elbow()
  samples[pinned].is_pinned = true
  expect (Fit.checked(samples, 1.0, two_lines(), Set.of([2])) is not none) == (pinned % 2 == 0)
}

type Damage =
  | moved_start
  | moved_end
  | gap
  | nan_handle
  | place_off_the_end
  | places_out_of_order
  | missing_place
  | skipped_sample
  | past_the_stroke
  | missing_piece
  | no_pieces

// The tolerance is so wide that distance alone would refuse none of these.
test "a damaged fit is refused" {
  var pieces = two_lines()
  match each(Damage.all) {
    :moved_start => pieces[0].curve.start.x = 1e-12
    :moved_end => pieces[1].curve.end.y += 1e-12
    :gap => pieces[1].curve.start.y = 1e-12
    :nan_handle => pieces[0].curve.end_handle.x = F64.nan()
    :place_off_the_end => pieces[0].places[2] = 1.01
    :places_out_of_order => pieces[0].places[2] = 0.4
    :missing_place => pieces[0].places.truncate(2)
    :skipped_sample => pieces[1].first = 3
    :past_the_stroke => pieces.push(line(4, vec2(6.0, 6.0), vec2(6.0, 6.0)))
    :missing_piece => pieces.truncate(1)
    :no_pieces => pieces.clear()
  }

  // Every join is a corner, so that nothing but the damage is wrong.
  corners = Set.of(pieces.map(piece => piece.first).filter(first => first > 0))
  expect Fit.checked(elbow(), 100.0, pieces, corners) is none
}

test "a sharp join is refused, unless it's a corner or is pinned" {
  expect Fit.checked(elbow(), 1.0, two_lines(), Set()) is none

  pinned = each(0, 2, 4)
  var samples = elbow()
  samples[pinned].is_pinned = true
  expect (Fit.checked(samples, 1.0, two_lines(), Set()) is not none) == (pinned == 2)
}

test "a corner that isn't a join is refused" {
  expect Fit.checked(elbow(), 1.0, two_lines(), Set.of([2, each(0, 1, 3, 4, 9)])) is none
}
