// Chooses all the joins together, as a shortest path through the joins that are on offer.
import ./curve { Piece }
import ./stroke { Point }

// A sample where two pieces may meet, and the unit direction that both have there. Sharing one
// direction is what makes a join smooth.
pub data Join { at: Size, heading: Point }

// A piece between two joins. `misfit` is the sum of its samples' squared errors.
pub data Leg { from: Join, to: Join, piece: Piece, misfit: F64 }

// A join on offer. A piece that ends there can't start before the sample `earliest`. Where a
// route may turn, it can arrive by one of a sample's offers and leave by another.
pub data Offer { join: Join, earliest: Size, may_turn: Bool = false }

// The best way that's been found to an offer: its cost, and how it got there unless it's a start.
data Arrival { pieces: Int, misfit: F64, via: (Int, Leg)? }

fn Arrival.cost(self) -> (Int, F64) { (@pieces, @misfit) }

// Returns the route with the fewest legs, and then the least misfit, from any offer at the first
// sample to any at the last. The offers have to be in order of their samples.
pub fn shortest(offers: [Offer], connect: fn(Join, Join) -> Leg?) -> List<Leg>? {
  first = try offers.first()
  last = try offers.last()

  var arrivals = List<Arrival?>()
  for index, offer in offers {
    arrival: Arrival? = if offer.join.at == first.join.at {
      Arrival { pieces: 0, misfit: 0.0, via: none }
    } else {
      // Where a route may turn, only the best way to any of the sample's offers matters.
      has_rival = offer.may_turn and offers[index - 1].join.at == offer.join.at
      rival = if has_rival { arrivals[index - 1] } else { none }
      best_arrival(offers, arrivals, offer, rival, connect)
    }

    arrivals.push(arrival)
    if offer.may_turn and offers.get(index + 1) is some(next) and next.join.at > offer.join.at {
      share_best_arrival(offers, edit arrivals, offer.join.at)
    }
  }

  finishes = reached(offers, arrivals, last.join.at, last.join.at + 1)
  var at = (try finishes.first()).0, legs = List<Leg>()
  while arrivals[at] is some(arrival) and arrival.via is some((previous, leg)) {
    legs.push(leg)
    at = previous
  }

  legs.reversed()
}

fn best_arrival(
  offers: [Offer],
  arrivals: [Arrival?],
  target: Offer,
  rival: Arrival?,
  connect: fn(Join, Join) -> Leg?,
) -> Arrival? {
  var best = rival
  for (source, (pieces, misfit)) in reached(offers, arrivals, target.earliest, target.join.at) {
    // Fitting is the costly part, and from here on even a perfect leg wouldn't be better.
    if best is some(found) and found.cost() <= (pieces + 1, misfit) { break }

    leg = connect(offers[source].join, target.join) else continue
    arrival = Arrival { pieces: pieces + 1, misfit: misfit + leg.misfit, via: (source, leg) }
    if best is some(found) and found.cost() <= arrival.cost() { continue }
    best = arrival
  }

  best
}

// Lets every offer at a sample go on from the cheapest way to any of them.
fn share_best_arrival(offers: [Offer], edit arrivals: List<Arrival?>, at: Size) {
  (best, _) = reached(offers, arrivals, at, at + 1).first() else return
  for index in offers.partition_point(offer => offer.join.at < at)..arrivals.size {
    arrivals[index] = arrivals[best]
  }
}

// Lists the offers at the samples `from..to` that have been reached, with their costs, cheapest
// first.
fn reached(offers: [Offer], arrivals: [Arrival?], from: Int, to: Int) -> List<(Int, (Int, F64))> {
  low = offers.partition_point(offer => offer.join.at < from)
  high = offers.partition_point(offer => offer.join.at < to)

  var found = List<(Int, (Int, F64))>()
  for index in low..high {
    if arrivals[index] is some(arrival) { found.push((index, arrival.cost())) }
  }

  found.sorted_by(((_, cost)) => cost)
}
