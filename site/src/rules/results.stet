// Each cart's place and score as the rules define them, from the tellers' totals. The count that
// the page shows, its winner and the results that carts chase are all proved to be these.
import ./beach { Beach }
import ./election { Rule, Standing, carts_in, standings }
import ./grid { Spot }
import ./lineup { Cart }
import ./paper { ballots_above, first_choices, points }
import ./strategy { improves, outcome }

spec fn beats(cart: Cart, total: Int, rival: Cart, rival_total: Int) -> Bool {
  total > rival_total or (total == rival_total and Int(cart.flavor) < Int(rival.flavor))
}

spec fn opening_score(beach: Beach, cart: Cart) -> Int {
  opaque
  if beach.rule == :points { points(beach, cart) } else { first_choices(beach, cart) }
}

spec fn leads(beach: Beach, cart: Cart, rival: Cart) -> Bool {
  beats(cart, opening_score(beach, cart), rival, opening_score(beach, rival))
}

spec fn opening_place(beach: Beach, cart: Cart) -> Int {
  opaque
  1 + beach.lineup.carts.count(rival => leads(beach, rival, cart))
}

// Whom a cart meets in a runoff's final, or none if it isn't in one.
spec fn opponent(beach: Beach, cart: Cart) -> Cart? {
  if beach.rule != :runoff or opening_place(beach, cart) > 2 { return none }
  beach.lineup.carts.first_where(rival => rival != cart and opening_place(beach, rival) <= 2)
}

pub spec fn score(beach: Beach, cart: Cart) -> Int {
  rival = opponent(beach, cart) else return opening_score(beach, cart)
  ballots_above(beach, cart, rival)
}

pub spec fn place(beach: Beach, cart: Cart) -> Int {
  rival = opponent(beach, cart) else return opening_place(beach, cart)
  if beats(cart, ballots_above(beach, cart, rival), rival, ballots_above(beach, rival, cart)) {
    1
  } else {
    2
  }
}

pub proof fn the_count_is_right(beach: Beach) {
  claim every at, standing in beach.standings() {
    beach.lineup.carts.has(standing.cart)
      and place(beach, standing.cart) == at + 1
      and score(beach, standing.cart) == standing.score
  }

  order = opening_round(beach)
  opening_scores_are_right(beach)
  prove every at, standing in order { opening_place(beach, standing.cart) == at + 1 } by {
    opening_place_is_right(beach, at)
  }

  if beach.rule == :runoff {
    opponents_are_right(beach)
    paper.finals_are_the_ballots(beach, order[0].cart, order[1].cart)
    paper.finals_are_the_ballots(beach, order[1].cart, order[0].cart)
  }
}

pub proof fn first_place_wins(beach: Beach, cart: Cart) {
  require beach.lineup.carts.has(cart)
  claim (beach.winner() == cart.flavor) == (beach.crowd.size > 0 and place(beach, cart) == 1)

  outcomes_are_right(beach, cart)
}

pub proof fn outcomes_are_right(beach: Beach, cart: Cart) {
  require beach.lineup.carts.has(cart)

  spec found = outcome(beach.rule, beach.tally(), cart.flavor)
  claim found.place == place(beach, cart) and found.score == score(beach, cart)

  the_count_is_right(beach)
}

// What a race calls an improvement is a higher place, or a higher score in the same place.
pub proof fn gains_are_real(beach: Beach, cart: Cart, spot: Spot) {
  require beach.lineup.carts.has(cart)

  spec moved = Cart { flavor: cart.flavor, spot }
  claim improves(beach, cart.flavor, spot)
    == (beach.dropped(cart.flavor, spot) is some(after)
      and (place(after, moved) < place(beach, cart)
        or (place(after, moved) == place(beach, cart)
          and score(after, moved) > score(beach, cart))))

  // Both results are read rightly: the one before the move, and the one after it.
  outcomes_are_right(beach, cart)
  if beach.dropped(cart.flavor, spot) is some(after) { outcomes_are_right(after, moved) }
}

// Only under points can a cart win its first vote and be no better off. So under the other rules,
// asking that a tow be a gain never rules a spot out.
pub proof fn a_first_vote_is_a_gain(beach: Beach, cart: Cart, spot: Spot, after: Beach) {
  require beach.rule != :points and beach.lineup.carts.has(cart)
  require beach.dropped(cart.flavor, spot) == after
  require first_choices(beach, cart) == 0
  require first_choices(after, Cart { flavor: cart.flavor, spot }) > 0
  claim improves(beach, cart.flavor, spot)

  moved = Cart { flavor: cart.flavor, spot }
  (carts, later) = (beach.lineup.carts, after.lineup.carts)
  gains_are_real(beach, cart, spot)

  // No rival gains a vote, so none overtakes the cart.
  prove every at, rival in carts {
    rival == cart or first_choices(after, later[at]) <= first_choices(beach, rival)
  } by {
    paper.no_rival_gains(beach, cart, spot, after, at)
  }

  prove every at, rival in carts {
    not leads(after, later[at], moved) or leads(beach, rival, cart)
  }

  prove opening_place(after, moved) <= opening_place(beach, cart)

  top_two_reach_the_final(beach, cart)

  // It can only have been in a final against a rival that had every vote.
  if opponent(beach, cart) is some(rival) {
    voteless_finalist(beach, cart, rival)
    paper.finalists_keep_their_votes(beach, rival, cart)
    prove ballots_above(beach, cart, rival) == 0
    prove ballots_above(beach, rival, cart) > 0
  }

  if opponent(after, moved) is some(rival) { paper.finalists_keep_their_votes(after, moved, rival) }
}

// The rest of this file is the steps of those proofs.

spec fn opening_round(beach: Beach) -> [Standing] {
  standings(if beach.rule == :points { :points } else { :single }, beach.tally())
}

proof fn opening_scores_are_right(beach: Beach) {
  claim every standing in opening_round(beach) {
    beach.lineup.carts.has(standing.cart) and standing.score == opening_score(beach, standing.cart)
  }

  prove every at, cart in beach.lineup.carts {
    opening_score(beach, cart)
      == if beach.rule == :points { beach.tally().points(at) } else { beach.tally().votes[at] }
  } by {
    paper.votes_are_the_ballots(beach, at)
    paper.points_are_the_ballots(beach, at)
  }
}

proof fn opening_place_is_right(beach: Beach, at: Int) {
  require 0 <= at < opening_round(beach).size
  claim opening_place(beach, opening_round(beach)[at].cart) == at + 1

  order = carts_in(opening_round(beach))
  cart = order[at]
  unfold opening_place(beach, cart)
  opening_scores_are_right(beach)
  prove is_permutation(order, beach.lineup.carts)
  permutation_distinct(order, beach.lineup.carts, each => each.flavor)
  prove order.all_distinct(each => each.flavor)
  prove every i, rival in order { leads(beach, rival, cart) == (i < at) }
  permutation_filter(order, beach.lineup.carts, rival => leads(beach, rival, cart))
  prove order[..at].count(rival => leads(beach, rival, cart)) == at
  prove order[at..].count(rival => leads(beach, rival, cart)) == 0
  count_join(order[..at], order[at..], rival => leads(beach, rival, cart))
}

proof fn opponents_are_right(beach: Beach) {
  require beach.rule == :runoff

  spec order = opening_round(beach)
  claim opponent(beach, order[0].cart) == order[1].cart
  claim opponent(beach, order[1].cart) == order[0].cart

  prove every at, standing in order { opening_place(beach, standing.cart) == at + 1 } by {
    opening_place_is_right(beach, at)
  }

  prove beach.lineup.carts.has(order[0].cart) and beach.lineup.carts.has(order[1].cart)

  // Only these two reach the final, so each is the other's opponent.
  prove every cart in beach.lineup.carts {
    (opening_place(beach, cart) <= 2) == (cart == order[0].cart or cart == order[1].cart)
  }
}

proof fn top_two_reach_the_final(beach: Beach, cart: Cart) {
  require beach.lineup.carts.has(cart)
  claim (opponent(beach, cart) is none) == (beach.rule != :runoff or opening_place(beach, cart) > 2)

  if beach.rule != :runoff { return }
  opponents_are_right(beach)
}

proof fn voteless_finalist(beach: Beach, cart: Cart, rival: Cart) {
  require beach.lineup.carts.has(cart) and first_choices(beach, cart) == 0
  require opponent(beach, cart) == rival
  claim first_choices(beach, rival) == beach.crowd.size

  order = opening_round(beach)
  opening_scores_are_right(beach)
  prove every at, standing in order { opening_place(beach, standing.cart) == at + 1 } by {
    opening_place_is_right(beach, at)
  }

  prove cart == order[0].cart or cart == order[1].cart
  prove rival == order[0].cart or rival == order[1].cart
  prove every standing in order { standing.cart == rival or standing.score == 0 }
  prove every at, other in beach.lineup.carts { other == rival or beach.tally().votes[at] == 0 }
  leader = beach.lineup.carts.find(rival) else never
  votes = beach.tally().votes
  prove votes[..leader].sum() == 0 and votes[leader + 1..].sum() == 0
  paper.votes_are_the_ballots(beach, leader)
}
