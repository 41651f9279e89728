// The curves that can be proposed for a stroke. choice.stet chooses among them.
//
// Each search returns none if it can't keep within the job's limit on pieces.
import ./curve { Piece }
import ./effort { Effort, for_straightening }
import ./job { Job }
import ./search { LineSpots }
import ./smooth { is_smooth_join }
import ./trail { Trail }

// Pieces, and the samples where they keep a detected corner or turn at an end of a ruled line.
pub data Proposal { pieces: List<Piece>, corners: Set<Size> = Set() }

// The old fit keeps no detected corner, even where it has a join.
pub fn old_curve(job: Job) -> Proposal { Proposal { pieces: job.old_pieces } }

// Keeps all the corners that it can, and takes no notice of ruled lines.
pub fn usual_curve(job: Job) -> Proposal? { search_within_limit(job, :usual, job.corner_spots) }

// Tries many more headings, and takes no notice of detected corners or ruled lines.
pub fn thorough_curve(job: Job) -> Proposal? { search_within_limit(job, :thorough, []) }

// Keeps to the ruled lines, in place of a curve that bends some.
pub fn straightened_curve(job: Job, bent: [Piece]) -> Proposal? {
  claim if result is some(found) and job.limit is some(most) { found.pieces.size <= most }

  line_spots = LineSpots.of(job.trail, job.lines)
  for effort in for_straightening(bent, job.lines, job.trail.spots.size) {
    found = search_within_limit(job, effort, job.corner_spots, line_spots)
    if found is not none { return found }
  }

  none
}

// Searches with every corner. If that takes more pieces than the limit, it gives up the bluntest
// corners, twice as many each time, and then halves its way back to where one more is too many.
// Returns none if giving up all of them isn't enough.
fn search_within_limit(
  job: Job,
  effort: Effort,
  corner_spots: [Int],
  line_spots: LineSpots = LineSpots.empty(),
) -> Proposal? {
  claim if result is some(found) and job.limit is some(most) { found.pieces.size <= most }
  claim if job.limit is none { result is not none }

  var best: Proposal? = none, best_kept = 0
  var kept = corner_spots.size, too_many = corner_spots.size + 1
  loop {
    pieces = searched(job, effort, corner_spots[..kept], line_spots)
    extra = if job.limit is some(most) { pieces.size - most } else { 0 }
    if extra > 0 {
      too_many = kept
    } else {
      turns = job.trail.first_samples_of(corner_spots[..kept])
      best = Proposal { pieces, corners: turns.union(line_corners(job.trail, line_spots, pieces)) }
      best_kept = kept
    }

    if best is not none {
      if best_kept + 1 == too_many { return best }
      kept = (best_kept + too_many) / 2
    } else {
      if kept == 0 { return none }
      given_up = corner_spots.size - kept
      least = match effort.giving_up {
        :one_at_first => 1
        :one_for_each_extra_piece => extra
      }

      kept = max(kept - max(given_up, least), 0)
    }
  }
}

fn searched(job: Job, effort: Effort, corner_spots: [Int], line_spots: LineSpots) -> List<Piece> {
  job.trail.spans(Set.of(corner_spots))
    .flat_map(span => search.fewest_pieces(job.trail, span, job.tolerance, effort, line_spots))
    .map(piece => job.trail.over_samples(piece))
}

// Returns the samples where the pieces turn at an end of a ruled line, other than the pinned ones.
fn line_corners(trail: Trail, line_spots: LineSpots, pieces: [Piece]) -> Set<Size> {
  ends = trail.first_samples_of(line_spots.ends().filter(at => not trail.spots[at].is_pinned))

  var found = Set<Size>()
  for k in 1..pieces.size {
    if ends.has(pieces[k].first) and not is_smooth_join(pieces[k - 1].curve, pieces[k].curve) {
      found.add(pieces[k].first)
    }
  }

  found
}
