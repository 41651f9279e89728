// Finds a smooth fit with few pieces for one span of a trail.
//
// Trying every pair of spots would take cubic time. So the search starts from any fit, offers joins
// along each of its pieces, and takes the shortest route through those. It repeats that while it
// saves at least 1% of the pieces. A round's offers include the joins that it started with, so it
// never makes the fit worse.
import math { tau }
import vectors { vec2 }
import ./curve { Piece }
import ./fit
import ./fitter { Fitter }
import ./route { Join, Leg, Offer }
import ./stroke { Tolerance }
import ./swing
import ./trail { Span, Trail }

const offers_per_piece = 6
const pieces_per_merge = 3  // In one round, a new piece overlaps at most this many of the old.
const heading_reach = 4.0   // In tolerances. It's long enough to see past a shaking hand.
const nudge = 0.07          // In radians.

// How many more headings each spot on offer gets, evenly spaced all the way around. Time goes with
// the square of the offers, so a thorough search is a last resort.
pub table Effort | fan: Size {
  usual          | 0
  thorough       | 32
}

data Search { trail: read Trail, span: Span, tolerance: Tolerance, effort: Effort }

// The pieces count the trail's spots.
pub fn fewest_pieces(
  trail: Trail,
  span: Span,
  tolerance: Tolerance,
  effort: Effort = :usual,
) -> List<Piece> {
  search = Search { trail, span, tolerance, effort }
  var legs = search.halves(search.estimated_join(span.first), search.estimated_join(span.last))
  while legs.size > 1 {
    count = legs.size
    legs = route.shortest(search.offers(legs), (from, to) => search.connect(from, to))
      else panic("the last round's route is still on offer")

    // In a very long span, rounds could go on saving one piece each, at the cost of the whole span.
    if 100 * (count - legs.size) < count { break }
  }

  legs.map(leg => leg.piece)
}

fn Search.estimated_join(self, at: Size) -> Join {
  Join { at, heading: @trail.heading(@span, at, heading_reach * @tolerance) }
}

// Makes the first fit, by halving each run until it fits.
fn Search.halves(self, from: Join, to: Join) -> List<Leg> {
  if @connect(from, to) is some(leg) { return [leg] }
  if to.at - from.at < 2 { panic("the fitter can always join two neighbors") }

  middle = @estimated_join((from.at + to.at) / 2)
  @halves(from, middle) + @halves(middle, to)
}

fn Search.offers(self, legs: [Leg]) -> List<Offer> {
  var offers = @variations(legs[0].from, legs[0]).map(join => Offer { join, earliest: @span.first })
  for index, leg in legs {
    earliest = legs[max(index + 1 - pieces_per_merge, 0)].from.at
    for join in @joins_inside(leg.piece) + @variations(leg.to, leg) {
      offers.push(Offer { join, earliest })
    }
  }

  offers
}

// Offers evenly spaced spots, each with the trail's direction and with the piece's smoother one.
fn Search.joins_inside(self, piece: Piece) -> List<Join> {
  length = piece.last - piece.first
  parts = min(offers_per_piece, length)

  var joins = List<Join>()
  for part in 1..parts {
    offset = length * part / parts
    at = piece.first + offset
    estimate = @estimated_join(at)
    joins += [estimate] + @fan(estimate)
    if piece.curve.velocity(piece.places[offset]).normalize() is some(heading) {
      joins.push(Join { at, heading })
    }
  }

  joins
}

// Offers a leg's join as it is, turned a little each way, and aimed along the leg. A long, straight
// piece needs the last, since the slightest error in its heading would bow it out of tolerance.
fn Search.variations(self, join: Join, leg: Leg) -> List<Join> {
  var joins: List<Join> = [join, turned(join, nudge), turned(join, -nudge)]
  if (leg.piece.curve.end - leg.piece.curve.start).normalize() is some(heading) {
    joins.push(Join { ..join, heading })
  }

  joins + @fan(join)
}

fn Search.fan(self, join: Join) -> List<Join> {
  count = @effort.fan
  List.filled_by(count, i => turned(join, tau * F64(i + 1) / F64(count + 1)))
}

fn turned(join: Join, angle: F64) -> Join {
  Join { ..join, heading: join.heading.rotate(vec2(angle.cos(), angle.sin())) }
}

// Asks the old fitter for one curve between two joins, and checks its answer.
fn Search.connect(self, from: Join, to: Join) -> Leg? {
  xy = @trail.xy[2 * from.at..2 * (to.at + 1)]
  run = try Fitter.fit_run(xy, from.heading, to.heading, @tolerance)
  piece = Piece { ..run, first: from.at, last: to.at }
  if not fit.is_faithful(@trail.spots, @tolerance, piece) { return none }

  // A search for few pieces would favor those that swing wide.
  if swing.strays(@trail.spots, @tolerance, piece) { return none }

  var misfit = 0.0
  for offset, t in piece.places {
    misfit += (piece.curve.at(t) - @trail.point(piece.first + offset)).length_squared()
  }

  Leg { from, to, piece, misfit }
}
