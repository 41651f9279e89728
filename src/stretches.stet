// A stroke's stretches between pins share one limit on pieces. If their ruled lines can't all be
// straight within it, each stretch still has its own old pieces to spend.
import ./choice
import ./curve { pieces_between }
import ./fit { has_kink }
import ./job { Job }
import ./proposal { Proposal }

// One stretch's share of the old fit's pieces, and of the new curve. It counts the whole stroke's
// samples.
data Stretch { first: Size, last: Size, old_count: Size, proposal: Proposal }

// Straightens each stretch that's bent in `whole`, if it would be straight alone. Returns none if
// there's nothing to try, or if the result would break a rule.
pub fn straightened(job: Job, whole: Proposal) -> Proposal? {
  claim if result is some(mixed) { mixed.pieces.size <= job.old_pieces.size }

  spans = job.trail.stretches()
  if spans.size == 1 or not job.bends_a_line(whole.pieces) { return none }

  var stretches = spans.map(span => {
    (first, last) = job.trail.sample_range(span)
    pieces = copy pieces_between(whole.pieces, first, last)
    corners = Set.of(pieces.map(piece => piece.first).filter(at => whole.corners.has(at)))
    old_count = pieces_between(job.old_pieces, first, last).size
    Stretch { first, last, old_count, proposal: Proposal { pieces, corners } }
  })

  for edit stretch in stretches {
    if not job.bends_a_line(stretch.proposal.pieces) { continue }
    alone = stretch.fitted_alone(job)
    if not job.bends_a_line(alone.pieces) { stretch.proposal = alone }
  }

  take_back_pieces(job, edit stretches)

  // Only the whole of an old fit may have a kink.
  mixed = joined(stretches)
  is_allowed = mixed.pieces.size <= job.old_pieces.size
    and not has_kink(job.samples, mixed.pieces, mixed.corners)

  if is_allowed { mixed } else { none }
}

// One stretch may have spent pieces that another now needs. Those that have are fitted alone until
// the stroke is within its limit, and any whose lines that would bend go last.
fn take_back_pieces(job: Job, edit stretches: List<Stretch>) {
  var excess = stretches.sum(stretch => stretch.overspent())
  if excess <= 0 { return }

  var spenders = List<(Size, Proposal)>()
  for k, stretch in stretches {
    if stretch.overspent() > 0 { spenders.push((k, stretch.fitted_alone(job))) }
  }

  spenders.sort_by(((k, alone)) => {
    job.bends_a_line(alone.pieces) and not job.bends_a_line(stretches[k].proposal.pieces)
  })

  for (k, alone) in spenders {
    if excess <= 0 { break }
    excess -= stretches[k].proposal.pieces.size - alone.pieces.size
    stretches[k].proposal = alone
  }
}

fn Stretch.overspent(self) -> Int { @proposal.pieces.size - @old_count }

fn Stretch.fitted_alone(self, job: Job) -> Proposal {
  alone = choice.whole_curve(job.stretch(@first, @last))
  Proposal {
    pieces: alone.pieces.map(piece => piece.shifted(@first)),
    corners: Set.of(alone.corners.map(corner => Size(@first + corner))),
  }
}

fn joined(stretches: [Stretch]) -> Proposal {
  var whole = Proposal { pieces: [] }
  for stretch in stretches {
    whole.pieces += stretch.proposal.pieces
    whole.corners.add_all(stretch.proposal.corners)
  }

  whole
}
