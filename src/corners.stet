// Finds the corners that the artist meant: turns that are sharp, and that are made in one place.
import ./stroke { Point, Tolerance }
import ./trail { Span, Trail }

const arm_length = 6.0     // In tolerances. A shaking hand's zigzags are shorter than this.
const least_turn = 45.0    // In degrees.
const concentration = 3.0  // A corner turns this many times as far as the trail does beside it.

// `before` and `after` are the spots at the ends of its two arms. The angle is in degrees, and its
// sign says which way the trail turns.
data Turn { span: Span, before: Int, at: Int, after: Int, angle: F64 }

// Returns the spots of the corners that aren't pinned, sharpest first.
pub fn detect(trail: Trail, tolerance: Tolerance) -> List<Int> {
  arm = arm_length * tolerance
  var turns = List<Turn>()
  for span in trail.stretches() {
    for at in span.first..span.last {
      turn = turn_at(trail, span, at, arm) else continue
      if is_deliberate(trail, turn, arm) { turns.push(turn) }
    }
  }

  // The spots beside a corner turn sharply too, so each corner rules out the rest of its arms.
  var corners = List<Turn>(), is_on_arm = List.filled(trail.spots.size, false)
  for turn in sharpest_first(turns) {
    if is_on_arm[turn.at] { continue }
    if turn_at(trail, turn.span, tip(trail, turn), arm) is some(at_tip)
        and not is_on_arm[at_tip.at] {
      // On a shaky trail, the spot that sticks out farthest may hardly turn.
      corners.push(if is_deliberate(trail, at_tip, arm) { at_tip } else { turn })
    }

    for at in turn.before + 1..turn.after { is_on_arm[at] = true }
  }

  sharpest_first(corners).map(corner => corner.at)
}

fn sharpest_first(turns: [Turn]) -> List<Turn> { turns.sorted_by(turn => -turn.angle.abs()) }

// Returns none if there's no room for an arm, so a hook as the pen lands or lifts isn't a corner.
fn turn_at(trail: Trail, span: Span, at: Int, arm: F64) -> Turn? {
  before = try trail.spot_at_distance(at, span.first, arm)
  after = try trail.spot_at_distance(at, span.last, arm)
  angle = degrees_between(trail.direction(before, at), trail.direction(at, after))
  Turn { span, before, at, after, angle }
}

// A small loop turns sharply too, but it goes on turning the same way at the ends of the arms.
fn is_deliberate(trail: Trail, turn: Turn, arm: F64) -> Bool {
  if turn.angle.abs() < least_turn { return false }

  // Traveled backward, the same bend has the opposite sign.
  bend_before = -bend_beyond(trail, turn.at, turn.before, turn.span.first, arm)
  bend_after = bend_beyond(trail, turn.at, turn.after, turn.span.last, arm)
  [bend_before, bend_after].all(bend => {
    concentration * bend * turn.angle.sign() <= turn.angle.abs()
  })
}

// Returns the angle that the trail turns through at an arm's end, going on toward the spot `limit`.
// It's 0 if too little of the trail is left to tell.
fn bend_beyond(trail: Trail, at: Int, arm_end: Int, limit: Int, arm: F64) -> F64 {
  beyond = trail.spot_at_distance(arm_end, limit, arm)
    else trail.spot_at_distance(arm_end, limit, arm / 2.0)
    else return 0.0

  degrees_between(trail.direction(at, arm_end), trail.direction(arm_end, beyond))
}

// Returns the spot that sticks out farthest. Where the pen doubles back, the angle alone can't tell
// the tip from its neighbors.
fn tip(trail: Trail, turn: Turn) -> Int {
  outward = trail.direction(turn.before, turn.at) + trail.direction(turn.after, turn.at)
  apex = trail.point(turn.at)
  offset = trail.spots[turn.before + 1..turn.after].find_max_by(
    spot => (spot.point - apex).dot(outward)
  ) else panic("a turn is between the ends of its arms")

  turn.before + 1 + offset
}

fn degrees_between(from: Point, to: Point) -> F64 {
  from.cross(to).atan2(from.dot(to)).to_degrees()
}
