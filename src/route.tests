import random
import vectors { vec2 }
import ./testing/cubics { grid_cubic }

fn leg(from: Join, to: Join, misfit: Int) -> Leg {
  curve = grid_cubic([(0, 0); 4])
  piece = Piece { first: from.at, last: to.at, curve, places: [] }
  Leg { from, to, piece, misfit: F64(misfit) }
}

// A join's heading holds its number here, so that a table can say which pairs connect.
fn offer(number: Int, at: Size, earliest: Size) -> Offer {
  Offer { join: Join { at, heading: vec2(F64(number), 0.0) }, earliest }
}

fn number_of(join: Join) -> Int { join.heading.x.to_int() else panic("it's a whole number") }

test "a short first piece is chosen when that saves one later" {
  offers = List.filled_by(6, at => offer(at, at, 0))
  pairs = [(0, 1), (0, 3), (3, 4), (4, 5), (1, 5)]
  legs = shortest(offers, (a, b) => if pairs.has((a.at, b.at)) { leg(a, b, 0) } else { none })
    else panic("there's a route")

  expect legs.map(each_leg => each_leg.to.at) == [1, 5]
}

test "a route leaves a sample by another offer only where it may turn" {
  may_turn = each(false, true)
  (arriving, leaving) = each((1, 2), (2, 1))
  offers = List.filled_by(4, i => Offer { ..offer(i, (i + 1) / 2, 0), may_turn })
  pairs = [(0, arriving), (leaving, 3)]
  found = shortest(offers, (a, b) => {
    if pairs.has((number_of(a), number_of(b))) { leg(a, b, 0) } else { none }
  })

  expect (found is not none) == may_turn
}

// Tries every way onward from an offer. A negative misfit means that a pair doesn't connect.
fn every_cost(offers: [Offer], misfits: [List<Int>], from: Int) -> List<(Int, Int)> {
  at = offers[from].join.at
  if at == offers[offers.size - 1].join.at { return [(0, 0)] }

  var costs = List<(Int, Int)>()
  for to, target in offers {
    if not (target.earliest <= at < target.join.at) or misfits[from][to] < 0 { continue }
    for (pieces, misfit) in every_cost(offers, misfits, to) {
      costs.push((pieces + 1, misfit + misfits[from][to]))
    }
  }

  costs
}

test "the route is the best of all the routes" (seed: Int) {
  var rng = random.new(seed)
  offers = List.filled_by(14, i => offer(i, i / 2, max(i / 2 - 1 - rng.below(4), 0)))
  misfits = List.filled_by(14, _ => List.filled_by(14, _ => rng.below(10) - 4))
  best = (every_cost(offers, misfits, 0) + every_cost(offers, misfits, 1)).min()

  found = shortest(offers, (a, b) => {
    misfit = misfits[number_of(a)][number_of(b)]
    if misfit < 0 { none } else { leg(a, b, misfit) }
  })

  expect (found is none) == (best is none)
  legs = found else return
  expect best == (legs.size, legs.sum(step => misfits[number_of(step.from)][number_of(step.to)]))
  expect legs[0].from.at == 0 and legs[legs.size - 1].to.at == 6
  for k in 1..legs.size { expect legs[k - 1].to == legs[k].from }
}
