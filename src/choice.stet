// Which curves are tried for a stroke, in what order, and why one wins. None of them has more
// pieces than a valid old fit.
import ./fit { has_kink, is_valid }
import ./job { Job }
import ./proposal { Proposal, old_curve, straightened_curve, thorough_curve, usual_curve }
import ./stretches
import ./stroke { is_too_fine }
import ./swing { straying, swings_wide }
import ./tap

// Makes the first three choices, in which all of a job's ruled lines stand or fall together. A
// stretch that's fitted by itself goes through just these.
pub fn whole_curve(job: Job) -> Proposal {
  claim if job.limit == job.old_pieces.size { result.pieces.size <= job.old_pieces.size }

  // 1. The usual search. It tries only some headings, so now and then the old fit is luckier, and
  // takes its place. But if that swings wide, a thorough search gets a chance to match it.
  first = usual_curve(job)
    else (if does_old_swing_wide(job) { thorough_curve(job) } else { none })
    else old_curve(job)

  if not job.bends_a_line(first.pieces) { return first }

  // 2. That bends a ruled line, so a search that keeps them all straight wins.
  if straightened_curve(job, first.pieces) is some(straight) { return straight }

  // 3. Failing that, the old fit wins if it gets no warning. If it swings wide, it may be far off
  // the canvas, which is worse than a bent line.
  if job.gets_a_warning(job.old_pieces) { first } else { old_curve(job) }
}

// Makes all the choices for a stroke.
pub fn finished_curve(job: Job) -> Proposal {
  claim if job.limit == job.old_pieces.size { result.pieces.size <= job.old_pieces.size }

  whole = whole_curve(job)

  // 4. If lines are still bent, a stretch between pins that's straight by itself wins there.
  best = stretches.straightened(job, whole) else whole

  // 5. A tap gets one piece, which is the curve so far if that's only one. Rounding may take the
  // piece through its middle too far from a sample that's only just close enough.
  if tap.find_middle(job.samples, job.tolerance) is some(middle) {
    dot = tap.piece(job.trail, middle)
    is_dot_better = best.pieces.size > 1 and is_valid(job.samples, job.tolerance, [dot])
    return if is_dot_better { Proposal { pieces: [dot] } } else { best }
  }

  // 6. For any other stroke, the old fit wins if the new curve gains nothing and strays farther.
  if is_old_better(job, best) { old_curve(job) } else { best }
}

fn does_old_swing_wide(job: Job) -> Bool {
  job.old_pieces.any(piece => swings_wide(job.samples, job.tolerance, piece))
}

fn is_old_better(job: Job, new: Proposal) -> Bool {
  // The new curve has to gain nothing: it saves no piece, and keeps no corner.
  if new.pieces.size < job.old_pieces.size or not new.corners.is_empty() { return false }
  if new.pieces == job.old_pieces { return false }

  // The old fit has to be valid, with no kink and no warning.
  if job.limit is none or has_kink(job.samples, job.old_pieces) { return false }
  if job.gets_a_warning(job.old_pieces) { return false }

  // Straying can't be measured to a tolerance that's too fine.
  if is_too_fine(job.samples, job.tolerance) { return false }
  straying(job.samples, job.tolerance, new.pieces)
    > straying(job.samples, job.tolerance, job.old_pieces) + job.tolerance
}
