// How a cart chooses a move by itself.
import ./beach { Beach }
import ./election { Rule, standings }
import ./grid { Spot, spot_count, squared_distance }
import ./lineup { Flavor }
import ./survey { Survey }
import ./tally { Tally }

// How many spots away a cart may go in one turn.
pub table Stride | label: Str    | reach: Int {
  steps          | "Small steps" | 2
  leaps          | "Leaps"       | 50
}

pub fn Stride.allows(self, from: Spot, to: Spot) -> Bool {
  (from.column - to.column).abs() <= @reach and (from.row - to.row).abs() <= @reach
}

// How an election went for one cart. The winner's place is 1.
pub data Outcome { place: Int, score: Int }

// A cart wants a higher place most of all, and then a higher score in the place that it has.
pub fn Outcome.is_better_than(self, other: Outcome) -> Bool {
  @place < other.place or (@place == other.place and @score > other.score)
}

pub fn outcome(rule: Rule, tally: Tally, flavor: Flavor) -> Outcome {
  require tally.carts.any(cart => cart.flavor == flavor)
  claim never panics
  claim result.place >= 1
    and (result.place == 1) == (standings(rule, tally)[0].cart.flavor == flavor)

  claim standings(rule, tally).get(result.place - 1) is some(standing)
    and standing.cart.flavor == flavor
    and standing.score == result.score

  order = standings(rule, tally)
  at = order.find_where(standing => standing.cart.flavor == flavor) else never
  Outcome { place: at + 1, score: order[at].score }
}

// Whether a full count would go better for a cart on this spot than it does now.
pub spec fn improves(beach: Beach, flavor: Flavor, spot: Spot) -> Bool {
  after = beach.dropped(flavor, spot) else return false
  outcome(beach.rule, after.tally(), flavor)
    .is_better_than(outcome(beach.rule, beach.tally(), flavor))
}

// The spot in reach with the best outcome, or none if the cart can't do better than it does now.
// Among equals it takes the nearest, and then the first in reading order.
pub fn best_move(beach: Beach, mover: Int, stride: Stride) -> Spot? {
  require 0 <= mover < beach.lineup.carts.size
  spec moving = beach.lineup.carts[mover]
  claim if result is some(spot) {
    improves(beach, moving.flavor, spot) and stride.allows(moving.spot, spot)
  }

  claim if result is none {
    every spot: Spot {
      not (stride.allows(moving.spot, spot) and improves(beach, moving.flavor, spot))
    }
  }

  cart = beach.lineup.carts[mover]
  survey = Survey(beach.crowd, beach.lineup, mover)
  now = outcome(beach.rule, beach.tally(), cart.flavor)
  var best: Spot? = none, best_outcome = now
  for index in 0..spot_count {
    invariant match best {
      some(found) => improves(beach, cart.flavor, found) and stride.allows(cart.spot, found)
      none => best_outcome == now
    }

    invariant best is none or best_outcome.is_better_than(now)
    invariant if best is none {
      every tried: Spot {
        tried.index() >= index
          or not (stride.allows(cart.spot, tried) and improves(beach, cart.flavor, tried))
      }
    }

    spot = Spot.at(index)
    if not stride.allows(cart.spot, spot) { continue }
    tally = survey.tally_at(spot) else continue
    there = outcome(beach.rule, tally, cart.flavor)
    is_shortcut =
      there == best_outcome and best is some(other) and is_nearer(cart.spot, spot, other)
    if there.is_better_than(best_outcome) or is_shortcut { (best, best_outcome) = (spot, there) }
  }

  best
}

fn is_nearer(from: Spot, spot: Spot, other: Spot) -> Bool {
  squared_distance(from.center(), spot.center()) < squared_distance(from.center(), other.center())
}
