// Finds a smooth fit with few pieces for one span of a trail.
//
// Trying every pair of spots would take cubic time. So the search starts from any fit, offers joins
// along each of its pieces, and takes the shortest route through those. It repeats that while it
// saves at least 1% of the pieces. A round's offers include the joins that it started with, so it
// never makes the fit worse.
import math { tau }
import vectors { vec2 }
import ./curve { Piece }
import ./effort { Effort }
import ./fit
import ./fitter { Fitter }
import ./route { Join, Leg, Offer }
import ./ruled
import ./stroke { Tolerance }
import ./swing
import ./trail { Span, Trail }

const offers_per_piece = 6
const pieces_per_merge = 3  // In one round, a new piece overlaps at most this many of the old.
const heading_reach = 4.0   // In tolerances. It's long enough to see past a shaking hand.
const nudge = 0.07          // In radians.

// Ruled lines, by the spots that they start from. Anywhere else, `lines` counts samples.
pub type LineSpots { starts: Set<Int> }

pub fn LineSpots.empty() -> LineSpots { LineSpots { starts: Set() } }

pub fn LineSpots.of(trail: Trail, lines: Set<Int>) -> LineSpots {
  LineSpots { starts: Set.of(lines.map(at => trail.spot_of(at))) }
}

pub fn LineSpots.ends(self) -> List<Int> { @starts.keys().flat_map(start => [start, start + 1]) }

fn LineSpots.has_end(self, at: Int) -> Bool { @starts.has(at) or @starts.has(at - 1) }

data Search {
  trail: read Trail,
  span: Span,
  tolerance: Tolerance,
  effort: Effort,
  line_spots: read LineSpots,
}

// The pieces count the trail's spots. They keep to these ruled lines, and may meet in a corner at
// either end of one.
pub fn fewest_pieces(
  trail: Trail,
  span: Span,
  tolerance: Tolerance,
  effort: Effort = :usual,
  line_spots: LineSpots = LineSpots.empty(),
) -> List<Piece> {
  search = Search { trail, span, tolerance, effort, line_spots }
  search.best_fit().map(leg => leg.piece)
}

fn Search.best_fit(self) -> List<Leg> {
  var legs = @first_fit()
  while legs.size > 1 {
    count = legs.size
    legs = route.shortest(@offers(legs), (from, to) => @connect(from, to))
      else panic("the last round's route is still on offer")

    // In a very long span, rounds could go on saving one piece each, at the cost of the whole span.
    if 100 * (count - legs.size) < count { break }
  }

  legs
}

// Returns a fit for the search to start from, which may have far too many pieces.
fn Search.first_fit(self) -> List<Leg> {
  ends = @line_ends_between(@span.first, @span.last)
  if ends.is_empty() {
    return @halves(@estimated_join(@span.first), @estimated_join(@span.last))
  }

  match @effort.cutting {
    :at_every_end => @cut_at_every_end(ends)
    :by_halves => @cut_by_halves(ends)
  }
}

// Halves the span at the ruled lines' ends, until each part fits.
fn Search.cut_by_halves(self, ends: [Size]) -> List<Leg> {
  whole = @connect(@estimated_join(@span.first), @estimated_join(@span.last))
  if whole is some(leg) { return [leg] }
  @sides(ends[ends.size / 2]).flat_map(span => Search { ..self, span }.first_fit())
}

// Makes each ruled line a piece of its own, and fits the runs between them separately.
fn Search.cut_at_every_end(self, ends: [Size]) -> List<Leg> {
  var legs = List<Leg>(), first = @span.first
  for last in ends + [@span.last] {
    run = Search { ..self, span: Span { first, last } }
    legs += run.best_fit()
    first = last
  }

  legs
}

fn Search.sides(self, at: Size) -> [Span; 2] {
  [Span { first: @span.first, last: at }, Span { first: at, last: @span.last }]
}

fn Search.line_ends_between(self, first: Size, last: Size) -> List<Size> {
  var ends = List<Size>()
  for at in first + 1..last {
    if @line_spots.has_end(at) { ends.push(at) }
  }

  ends
}

fn Search.estimated_join(self, at: Size) -> Join {
  Join { at, heading: @trail.heading(@span, at, heading_reach * @tolerance) }
}

// Halves each run until it fits.
fn Search.halves(self, from: Join, to: Join) -> List<Leg> {
  if @connect(from, to) is some(leg) { return [leg] }
  if to.at - from.at < 2 { panic("the fitter can always join two neighbors") }

  middle = @estimated_join((from.at + to.at) / 2)
  @halves(from, middle) + @halves(middle, to)
}

fn Search.offers(self, legs: [Leg]) -> List<Offer> {
  var offers = @variations(legs[0].from, legs[0]).map(join => Offer { join, earliest: @span.first })
  for index, leg in legs {
    earliest = legs[max(index + 1 - pieces_per_merge, 0)].from.at
    var joins = @joins_inside(leg.piece) + @variations(leg.to, leg)

    // A ruled line's ends are on offer, and the next leg may leave one in its own direction.
    for at in @line_ends_to_offer(leg.piece) { joins += @corner_joins(at) }
    if @line_spots.has_end(leg.to.at) and legs.get(index + 1) is some(next) {
      joins += @variations(next.from, next) + @corner_joins(leg.to.at)
    }

    for join in distinct(joins).sorted_by(offered => offered.at) {
      offers.push(Offer { join, earliest, may_turn: @line_spots.has_end(join.at) })
    }
  }

  offers
}

// If the effort allows only a few, they're those where the trail turns most.
fn Search.line_ends_to_offer(self, piece: Piece) -> List<Size> {
  ends = @line_ends_between(piece.first, piece.last)
  most = @effort.line_ends else return ends

  ends
    .sorted_by(at => {
      joins = @corner_joins(at)
      joins[0].heading.dot(joins[1].heading)
    })
    .first_items(most)
}

fn distinct(joins: [Join]) -> List<Join> {
  var found = List<Join>()
  for join in joins { found.push_unique(join) }
  found
}

// Offers evenly spaced spots, each with the trail's direction and with the piece's smoother one.
fn Search.joins_inside(self, piece: Piece) -> List<Join> {
  length = piece.last - piece.first
  parts = min(offers_per_piece, length)

  var joins = List<Join>()
  for part in 1..parts {
    offset = length * part / parts
    at = piece.first + offset
    estimate = @estimated_join(at)
    joins += [estimate] + @fan(estimate)
    if piece.curve.velocity(piece.places[offset]).normalize() is some(heading) {
      joins.push(Join { at, heading })
    }
  }

  joins
}

// Offers a leg's join as it is, turned a little each way, and aimed along the leg. A long, straight
// piece needs the last, since the slightest error in its heading would bow it out of tolerance.
fn Search.variations(self, join: Join, leg: Leg) -> List<Join> {
  var joins: List<Join> = [join, turned(join, nudge), turned(join, -nudge)]
  if (leg.piece.curve.end - leg.piece.curve.start).normalize() is some(heading) {
    joins.push(Join { ..join, heading })
  }

  joins + @fan(join)
}

// Offers a spot with the direction that the trail arrives in, and with the one that it leaves in.
fn Search.corner_joins(self, at: Size) -> List<Join> {
  @sides(at).map(side => Join { at, heading: @trail.heading(side, at, heading_reach * @tolerance) })
}

fn Search.fan(self, join: Join) -> List<Join> {
  count = @effort.fan
  List.filled_by(count, i => turned(join, tau * F64(i + 1) / F64(count + 1)))
}

fn turned(join: Join, angle: F64) -> Join {
  Join { ..join, heading: join.heading.rotate(vec2(angle.cos(), angle.sin())) }
}

// Asks the old fitter for one curve between two joins, and checks its answer.
fn Search.connect(self, from: Join, to: Join) -> Leg? {
  xy = @trail.xy[2 * from.at..2 * (to.at + 1)]
  run = try Fitter.fit_run(xy, from.heading, to.heading, @tolerance)
  piece = Piece { ..run, first: from.at, last: to.at }
  if not fit.is_faithful(@trail.spots, @tolerance, piece) { return none }

  // A search for few pieces would favor those that swing wide.
  if swing.swings_wide(@trail.spots, @tolerance, piece) { return none }
  if ruled.bends_any(@trail.spots, @tolerance, piece, @line_spots.starts) { return none }

  var misfit = 0.0
  for offset, t in piece.places {
    misfit += (piece.curve.at(t) - @trail.point(piece.first + offset)).length_squared()
  }

  Leg { from, to, piece, misfit }
}
