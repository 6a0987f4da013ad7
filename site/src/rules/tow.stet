// Where a cart that's nobody's first choice may be towed.
import ./beach { Beach }
import ./grid { Spot, spot_count, squared_distance }
import ./lineup { Cart }
import ./paper { first_choices }
import ./strategy { improves, is_nearer, outcome }
import ./survey { Survey }

// Under points, winning one first choice can cost a cart more than it gains. A cart only ever moves
// for its own good, so it may not be towed to such a spot.
pub spec fn may_tow(beach: Beach, cart: Cart, spot: Spot) -> Bool {
  after = beach.dropped(cart.flavor, spot) else return false
  first_choices(beach, cart) == 0
    and first_choices(after, Cart { flavor: cart.flavor, spot }) > 0
    and improves(beach, cart.flavor, spot)
}

// The nearer spot comes first, then the topmost, and then the leftmost.
spec fn comes_before(from: Spot, spot: Spot, other: Spot) -> Bool {
  (squared_distance(from.center(), spot.center()), spot.row, spot.column)
    < (squared_distance(from.center(), other.center()), other.row, other.column)
}

pub spec fn is_nearest_tow(beach: Beach, cart: Cart, to: Spot) -> Bool {
  may_tow(beach, cart, to) and every spot: Spot {
    not (may_tow(beach, cart, spot) and comes_before(cart.spot, spot, to))
  }
}

pub spec fn has_no_tow(beach: Beach, cart: Cart) -> Bool {
  every spot: Spot { not may_tow(beach, cart, spot) }
}

// Returns none if the cart is somebody's first choice already, or there's nowhere to tow it.
pub fn nearest_tow(beach: Beach, mover: Int) -> Spot? {
  require 0 <= mover < beach.lineup.carts.size
  spec moving = beach.lineup.carts[mover]
  claim if result is some(spot) { is_nearest_tow(beach, moving, spot) }
  claim if result is none { has_no_tow(beach, moving) }

  (cart, here) = (beach.lineup.carts[mover], beach.tally())
  proof paper.votes_are_the_ballots(beach, mover)
  if here.votes[mover] > 0 { return none }
  survey = Survey(beach.crowd, beach.lineup, mover)
  now = outcome(beach.rule, here, cart.flavor)
  var nearest: Spot? = none
  for index in 0..spot_count {
    invariant if nearest is some(found) { found.index() < index and may_tow(beach, cart, found) }
    invariant every tried: Spot {
      tried.index() >= index
        or not may_tow(beach, cart, tried)
        or (nearest is some(found) and not comes_before(cart.spot, tried, found))
    }

    spot = Spot.at(index)
    if nearest is some(other) and not is_nearer(cart.spot, spot, other) { continue }
    there = survey.tally_at(spot) else continue
    proof paper.votes_are_the_ballots(beach.dropped(cart.flavor, spot) else beach, mover)
    if there.votes[mover] > 0 and outcome(beach.rule, there, cart.flavor).is_better_than(now) {
      nearest = spot
    }
  }

  nearest
}
