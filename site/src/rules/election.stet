// The three voting rules, each of which puts the carts in order.
import ./lineup { Cart, Flavor }
import ./tally { Tally }

pub type Rule = single | runoff | points

// A cart's score is its points, or its votes in the last round that it took part in.
pub data Standing { cart: Cart, score: Int }

// Every cart's standing, with the winner first.
pub fn standings(rule: Rule, tally: Tally) -> List<Standing> {
  claim result.size == tally.carts.size
  claim every cart in tally.carts {
    any standing in result { standing.cart == cart }
  }

  match rule {
    :single => by_votes(tally)
    :runoff => by_runoff(tally)
    :points => by_points(tally)
  }
}

// Nobody wins on an empty beach.
pub fn winner(rule: Rule, tally: Tally) -> Flavor? {
  claim (result is none) == (tally.ballots == 0)

  if tally.ballots == 0 { none } else { standings(rule, tally)[0].cart.flavor }
}

// The higher score comes first. If they're level, it's the one that's first in the alphabet.
fn is_ahead(a: Standing, b: Standing) -> Bool {
  a.score > b.score or (a.score == b.score and Int(a.cart.flavor) < Int(b.cart.flavor))
}

pub spec fn carts_in(standings: [Standing]) -> [Cart] { standings.map(standing => standing.cart) }

spec fn is_in_order(standings: [Standing]) -> Bool {
  every later in 0..standings.size {
    every earlier in 0..later { not is_ahead(standings[later], standings[earlier]) }
  }
}

fn in_order(standings: [Standing]) -> List<Standing> {
  claim is_permutation(result, standings) and is_in_order(result)
  claim is_permutation(carts_in(result), carts_in(standings))

  standings.sorted_by(standing => (-i128(standing.score), Int(standing.cart.flavor)))
}

fn by_votes(tally: Tally) -> List<Standing> {
  claim result.size == tally.carts.size and is_in_order(result)
  claim is_permutation(carts_in(result), tally.carts)
  claim every i, cart in tally.carts { result.has(Standing { cart, score: tally.votes[i] }) }
  claim every standing in result {
    any i, cart in tally.carts { standing.cart == cart and standing.score == tally.votes[i] }
  }

  in_order(List.filled_by(tally.carts.size, i => Standing {
    cart: tally.carts[i],
    score: tally.votes[i],
  }))
}

fn by_points(tally: Tally) -> List<Standing> {
  claim result.size == tally.carts.size and is_in_order(result)
  claim is_permutation(carts_in(result), tally.carts)
  claim every i, cart in tally.carts { result.has(Standing { cart, score: tally.points(i) }) }
  claim every standing in result {
    any i, cart in tally.carts { standing.cart == cart and standing.score == tally.points(i) }
  }

  in_order(List.filled_by(tally.carts.size, i => Standing {
    cart: tally.carts[i],
    score: tally.points(i),
  }))
}

// The two carts with the most votes meet in a final, and the rest keep their places.
fn by_runoff(tally: Tally) -> List<Standing> {
  spec first_round = by_votes(tally)
  claim result.size == first_round.size and result[2..] == first_round[2..]
  claim is_permutation([result[0].cart, result[1].cart], [first_round[0].cart, first_round[1].cart])
  claim result[0].score == tally.head_to_head(result[0].cart, result[1].cart)
  claim result[1].score == tally.head_to_head(result[1].cart, result[0].cart)
  claim not is_ahead(result[1], result[0])

  var order = by_votes(tally)
  (leader, challenger) = (order[0].cart, order[1].cart)
  order[0].score = tally.head_to_head(leader, challenger)
  order[1].score = tally.head_to_head(challenger, leader)
  if is_ahead(order[1], order[0]) { order.swap(0, 1) }
  order
}
