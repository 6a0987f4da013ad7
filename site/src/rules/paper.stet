// An election as tellers would count it, from the ballots that the page shows. It says what the
// quicker code has to come to, so it must never use that code's tally or its standings.
import ./ballot { favorite, prefers, ranking }
import ./beach { Beach }
import ./grid { Point, Spot }
import ./lineup { Cart, Lineup }
import ./tally { Tally, backers }

// How many carts a ballot has above this one.
spec fn rank(sunbather: Point, lineup: Lineup, cart: Cart) -> Int {
  ranking(sunbather, lineup).find(cart) else lineup.carts.size
}

pub spec fn first_choices(beach: Beach, cart: Cart) -> Int {
  beach.crowd.count(sunbather => rank(sunbather, beach.lineup, cart) == 0)
}

pub spec fn ballots_above(beach: Beach, cart: Cart, rival: Cart) -> Int {
  beach.crowd.count(
    sunbather => rank(sunbather, beach.lineup, cart) < rank(sunbather, beach.lineup, rival)
  )
}

// Last place gets no points, and each place above it gets one more.
pub spec fn points(beach: Beach, cart: Cart) -> Int {
  beach.crowd.sum(sunbather => beach.lineup.carts.size - 1 - rank(sunbather, beach.lineup, cart))
}

pub proof fn votes_are_the_ballots(beach: Beach, at: Int) {
  require 0 <= at < beach.lineup.carts.size
  claim beach.tally().votes[at] == first_choices(beach, beach.lineup.carts[at])
}

pub proof fn finals_are_the_ballots(beach: Beach, cart: Cart, rival: Cart) {
  require beach.lineup.carts.has(cart) and beach.lineup.carts.has(rival)
  claim beach.tally().head_to_head(cart, rival) == ballots_above(beach, cart, rival)

  prove every sunbather in beach.crowd {
    prefers(sunbather, cart, rival)
      == (rank(sunbather, beach.lineup, cart) < rank(sunbather, beach.lineup, rival))
  } by {
    higher_is_preferred(sunbather, beach.lineup, cart, rival)
  }
}

pub proof fn points_are_the_ballots(beach: Beach, at: Int) {
  require 0 <= at < beach.lineup.carts.size
  claim beach.tally().points(at) == points(beach, beach.lineup.carts[at])

  // The tally adds these up a rival at a time, and the tellers add them up a ballot at a time.
  (carts, cart) = (beach.lineup.carts, beach.lineup.carts[at])
  prove every sunbather in beach.crowd {
    carts.sum(rival => Int(prefers(sunbather, cart, rival)))
      == carts.size - 1 - rank(sunbather, beach.lineup, cart)
  } by {
    carts_below(sunbather, beach.lineup, cart)
  }

  sum_by_rows_or_columns(
    beach.crowd,
    carts,
    (sunbather, rival) => Int(prefers(sunbather, cart, rival)),
    sunbather => carts.size - 1 - rank(sunbather, beach.lineup, cart),
    rival => backers(beach.crowd, cart, rival),
  )
}

// Whoever puts a cart first backs it against any rival.
pub proof fn finalists_keep_their_votes(beach: Beach, cart: Cart, rival: Cart) {
  require beach.lineup.carts.has(cart) and beach.lineup.carts.has(rival) and cart != rival
  claim ballots_above(beach, cart, rival) >= first_choices(beach, cart)
  claim ballots_above(beach, rival, cart) <= beach.crowd.size - first_choices(beach, cart)

  finals_are_the_ballots(beach, cart, rival)
  finals_are_the_ballots(beach, rival, cart)
  tally.everyone_backs_one(beach.crowd, cart, rival)
}

// A cart with no votes has none to lose to a rival by moving.
pub proof fn no_rival_gains(beach: Beach, cart: Cart, spot: Spot, after: Beach, at: Int) {
  require beach.lineup.carts.has(cart) and first_choices(beach, cart) == 0
  require beach.dropped(cart.flavor, spot) == after and 0 <= at < beach.lineup.carts.size
  claim beach.lineup.carts[at] == cart
    or first_choices(after, after.lineup.carts[at]) <= first_choices(beach, beach.lineup.carts[at])

  mover = beach.lineup.carts.find(cart) else never
  if at == mover { return }
  votes_are_the_ballots(beach, mover)
  prove every sunbather in beach.crowd { favorite(sunbather, beach.lineup) != mover }
  prove every sunbather in beach.crowd {
    favorite(sunbather, after.lineup) != at or favorite(sunbather, beach.lineup) == at
  }

  prove after.tally().votes[at] <= beach.tally().votes[at]
  votes_are_the_ballots(beach, at)
  votes_are_the_ballots(after, at)
}

proof fn higher_is_preferred(sunbather: Point, lineup: Lineup, cart: Cart, rival: Cart) {
  require lineup.carts.has(cart) and lineup.carts.has(rival)
  claim prefers(sunbather, cart, rival)
    == (rank(sunbather, lineup, cart) < rank(sunbather, lineup, rival))
}

proof fn carts_below(sunbather: Point, lineup: Lineup, cart: Cart) {
  require lineup.carts.has(cart)
  claim lineup.carts.sum(rival => Int(prefers(sunbather, cart, rival)))
    == lineup.carts.size - 1 - rank(sunbather, lineup, cart)

  (ballot, next) = (ranking(sunbather, lineup), rank(sunbather, lineup, cart) + 1)
  prove ballot.all_distinct(each => each.flavor)
  permutation_sum(ballot, lineup.carts, rival => Int(prefers(sunbather, cart, rival)))
  prove every at, rival in ballot { prefers(sunbather, cart, rival) == (at >= next) }

  // The cart gets nothing for the carts down to itself, and a point for each of the rest.
  prove ballot[..next].sum(rival => Int(prefers(sunbather, cart, rival))) == 0
  prove ballot[next..].sum(rival => Int(prefers(sunbather, cart, rival))) == ballot.size - next
}
