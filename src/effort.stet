// How hard a search tries.
//
// - Every stroke gets the usual search first.
// - A light one straightens ruled lines where there are too many for that. See `for_straightening`.
// - A thorough one is slow, since time goes with the square of the joins on offer. It's tried only
//   when the stroke would otherwise get an old fit that swings wide.
import ./curve { Piece }

const many_lines = 16  // With more ruled lines than this sharing pieces, the usual search is slow.
const few_spots = 250  // But on a trail this short, it still takes only a second or so.

// `line_ends` is how many ruled lines' ends are offered as joins inside one piece, or none if they
// all are. `fan` is how many more headings each spot on offer gets, evenly spaced all the way
// round.
pub table Effort | cutting: Cutting | line_ends: Size? | fan: Size | giving_up: GivingUp {
  light          | :by_halves       | 2                | 0         | :one_for_each_extra_piece
  usual          | :at_every_end    | none             | 0         | :one_at_first
  thorough       | :at_every_end    | none             | 32        | :one_at_first
}

// Where the fit that a search starts from is cut, among the ends of the ruled lines.
pub type Cutting = at_every_end | by_halves

// How many corners are given up, at the least, after a try that has too many pieces. A corner
// seldom costs more than a piece, so with one for each, a long stroke takes no more tries than a
// short one.
pub type GivingUp = one_at_first | one_for_each_extra_piece

// Returns the efforts to try in turn, in place of a curve that bends some of these ruled lines.
pub fn for_straightening(bent: [Piece], lines: Set<Int>, spot_count: Size) -> List<Effort> {
  if crowding(bent, lines) <= many_lines { return [:usual] }
  if spot_count <= few_spots { [:light, :usual] } else { [:light] }
}

// Counts the ruled lines that share a piece with an earlier one.
fn crowding(pieces: [Piece], lines: Set<Int>) -> Int {
  pieces.sum(piece => {
    var count = 0
    for at in piece.first..piece.last {
      if lines.has(at) { count += 1 }
    }

    max(count - 1, 0)
  })
}
