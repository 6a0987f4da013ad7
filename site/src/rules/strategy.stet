// How a cart chooses a move by itself.
import ./beach { Beach }
import ./election { Rule, standings }
import ./grid { Spot, spot_count, squared_distance }
import ./lineup { Cart, Flavor }
import ./survey { Survey }
import ./tally { Tally }

// How many spots away a cart may go in one turn.
pub table Stride | label: Str    | reach: Int {
  steps          | "Small steps" | 2
  leaps          | "Leaps"       | 50
}

pub fn Stride.allows(self, from: Spot, to: Spot) -> Bool {
  spec is_near = -2 <= to.column - from.column <= 2 and -2 <= to.row - from.row <= 2
  claim result == (self == :leaps or is_near)

  (from.column - to.column).abs() <= @reach and (from.row - to.row).abs() <= @reach
}

// How an election went for one cart. The winner's place is 1.
pub data Outcome { place: Int, score: Int }

// A cart wants a higher place most of all, and then a higher score in the place that it has.
pub fn Outcome.is_better_than(self, other: Outcome) -> Bool {
  @place < other.place or (@place == other.place and @score > other.score)
}

pub fn outcome(rule: Rule, tally: Tally, flavor: Flavor) -> Outcome {
  require tally.carts.any(cart => cart.flavor == flavor)
  claim never panics
  claim result.place >= 1
    and (result.place == 1) == (standings(rule, tally)[0].cart.flavor == flavor)

  claim standings(rule, tally).get(result.place - 1) is some(standing)
    and standing.cart.flavor == flavor
    and standing.score == result.score

  order = standings(rule, tally)
  at = order.find_where(standing => standing.cart.flavor == flavor) else never
  Outcome { place: at + 1, score: order[at].score }
}

// Whether a full count would go better for a cart on this spot than it does now.
pub spec fn improves(beach: Beach, flavor: Flavor, spot: Spot) -> Bool {
  after = beach.dropped(flavor, spot) else return false
  outcome(beach.rule, after.tally(), flavor)
    .is_better_than(outcome(beach.rule, beach.tally(), flavor))
}

// What a full count would give a cart on this spot, or none if a rival stands there.
spec fn outcome_at(beach: Beach, flavor: Flavor, spot: Spot) -> Outcome? {
  outcome(beach.rule, (try beach.dropped(flavor, spot)).tally(), flavor)
}

// Whether a cart would rather go to `spot` than to `other`.
spec fn would_rather(beach: Beach, cart: Cart, spot: Spot, other: Spot) -> Bool {
  here = outcome_at(beach, cart.flavor, spot) else return false
  there = outcome_at(beach, cart.flavor, other) else return true
  to_spot = squared_distance(cart.spot.center(), spot.center())
  to_other = squared_distance(cart.spot.center(), other.center())
  here.is_better_than(there)
    or (here == there
      and (to_spot < to_other or (to_spot == to_other and spot.index() < other.index())))
}

pub spec fn is_best_move(beach: Beach, cart: Cart, stride: Stride, to: Spot) -> Bool {
  stride.allows(cart.spot, to) and improves(beach, cart.flavor, to) and every spot: Spot {
    not (stride.allows(cart.spot, spot) and would_rather(beach, cart, spot, to))
  }
}

pub spec fn is_stuck(beach: Beach, cart: Cart, stride: Stride) -> Bool {
  every spot: Spot {
    not (stride.allows(cart.spot, spot) and improves(beach, cart.flavor, spot))
  }
}

// The spot in reach with the best outcome, or none if the cart can't do better than it does now.
// Among equals it takes the nearest, and then the first in reading order.
pub fn best_move(beach: Beach, mover: Int, stride: Stride) -> Spot? {
  require 0 <= mover < beach.lineup.carts.size
  spec moving = beach.lineup.carts[mover]
  claim if result is some(spot) { is_best_move(beach, moving, stride, spot) }

  claim if result is none { is_stuck(beach, moving, stride) }

  cart = beach.lineup.carts[mover]
  survey = Survey(beach.crowd, beach.lineup, mover)
  now = outcome(beach.rule, beach.tally(), cart.flavor)
  var best: Spot? = none, best_outcome = now
  for index in 0..spot_count {
    invariant match best {
      some(found) => improves(beach, cart.flavor, found) and stride.allows(cart.spot, found)
      none => best_outcome == now
    }

    invariant best is none or best_outcome.is_better_than(now)
    invariant if best is some(found) {
      found.index() < index
        and outcome_at(beach, cart.flavor, found) == best_outcome
        and every tried: Spot {
          tried.index() >= index
            or not (stride.allows(cart.spot, tried) and would_rather(beach, cart, tried, found))
        }
    }

    invariant if best is none {
      every tried: Spot {
        tried.index() >= index
          or not (stride.allows(cart.spot, tried) and improves(beach, cart.flavor, tried))
      }
    }

    spot = Spot.at(index)
    if not stride.allows(cart.spot, spot) { continue }
    tally = survey.tally_at(spot) else continue
    there = outcome(beach.rule, tally, cart.flavor)
    is_shortcut =
      there == best_outcome and best is some(other) and is_nearer(cart.spot, spot, other)
    if there.is_better_than(best_outcome) or is_shortcut { (best, best_outcome) = (spot, there) }
  }

  best
}

pub fn is_nearer(from: Spot, spot: Spot, other: Spot) -> Bool {
  squared_distance(from.center(), spot.center()) < squared_distance(from.center(), other.center())
}
