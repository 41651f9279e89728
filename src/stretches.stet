// A stroke's stretches between pins share one limit on pieces. If their ruled lines can't all be
// straight within it, each stretch still has its own old pieces to spend.
part of refit

// A stretch as a stroke of its own, so it counts its samples from `first`. Its lines are those that
// are ruled in the whole stroke.
data Stretch {
  first: Size,
  samples: Samples,
  tolerance: Tolerance,
  old_pieces: List<Piece>,
  lines: Set<Int>,
  proposal: Proposal,
}

// Straightens each stretch that's bent in `whole`, if it would be straight alone.
fn straightened_between_pins(
  samples: Samples,
  trail: Trail,
  tolerance: Tolerance,
  old_pieces: [Piece],
  lines: Set<Int>,
  whole: Proposal,
) -> Proposal {
  claim if whole.pieces.size <= old_pieces.size { result.pieces.size <= old_pieces.size }

  spans = trail.stretches()
  if spans.size == 1 or not bends_a_line(samples, tolerance, whole.pieces, lines) { return whole }

  var stretches = spans.map(span => {
    (first, last) = trail.sample_range(span)
    starts = List.filled_by(last - first, at => Int(at)).filter(at => lines.has(first + at))
    pieces = pieces_within(whole.pieces, first, last)
    kept = pieces.map(piece => piece.first).filter(at => whole.corners.has(first + at))
    Stretch {
      first,
      samples: copy samples[first..last + 1],
      tolerance,
      old_pieces: pieces_within(old_pieces, first, last),
      lines: Set.of(starts),
      proposal: Proposal { pieces, corners: Set.of(kept) },
    }
  })

  for edit stretch in stretches {
    if not stretch.is_bent(stretch.proposal) { continue }
    alone = stretch.alone()
    if not stretch.is_bent(alone) { stretch.proposal = alone }
  }

  take_back_pieces(edit stretches)

  // Only the whole of an old fit may have a kink.
  mixed = joined(stretches)
  is_allowed =
    mixed.pieces.size <= old_pieces.size and not has_kink(samples, mixed.pieces, mixed.corners)

  if is_allowed { mixed } else { whole }
}

// One stretch may have spent pieces that another now needs. Those that have are fitted alone until
// the stroke is within its limit, and any whose lines that would bend go last.
fn take_back_pieces(edit stretches: List<Stretch>) {
  var excess = stretches.sum(stretch => stretch.overspent())
  if excess <= 0 { return }

  var refits = List<(Size, Proposal)>()
  for k, stretch in stretches {
    if stretch.overspent() > 0 { refits.push((k, stretch.alone())) }
  }

  refits.sort_by(((k, alone)) => {
    stretches[k].is_bent(alone) and not stretches[k].is_bent(stretches[k].proposal)
  })

  for (k, alone) in refits {
    if excess <= 0 { break }
    excess -= stretches[k].proposal.pieces.size - alone.pieces.size
    stretches[k].proposal = alone
  }
}

fn Stretch.overspent(self) -> Int { @proposal.pieces.size - @old_pieces.size }

fn Stretch.is_bent(self, proposal: Proposal) -> Bool {
  bends_a_line(@samples, @tolerance, proposal.pieces, @lines)
}

fn Stretch.alone(self) -> Proposal {
  trail = Trail(@samples)
  corner_spots = corners.detect(trail, @tolerance)
  propose(@old_pieces.size, @samples, trail, @tolerance, @old_pieces, corner_spots, @lines)
}

fn joined(stretches: [Stretch]) -> Proposal {
  var whole = Proposal { pieces: [] }
  for stretch in stretches {
    whole.pieces += stretch.proposal.pieces.map(piece => piece.shifted(stretch.first))
    for corner in stretch.proposal.corners { whole.corners.add(stretch.first + corner) }
  }

  whole
}

// Returns the pieces from the sample `first` to the sample `last`, counting from `first`.
fn pieces_within(pieces: [Piece], first: Size, last: Size) -> List<Piece> {
  from = pieces.partition_point(piece => piece.first < first)
  to = pieces.partition_point(piece => piece.last <= last)
  pieces[from..to].map(piece => piece.shifted(-first))
}
