// The three voting rules, each of which puts the carts in order.
import ./ballot { favorite }
import ./grid { Point }
import ./lineup { Cart, Flavor, Lineup }
import ./tally { backers, points, votes }

pub type Rule = single | runoff | points

// A cart's score is its points, or its votes in the last round that it took part in.
pub data Standing { cart: Cart, score: Int }

// The higher score comes first. If they're level, it's the one that's first in the alphabet.
pub fn is_ahead(a: Standing, b: Standing) -> Bool {
  a.score > b.score or (a.score == b.score and Int(a.cart.flavor) < Int(b.cart.flavor))
}

spec fn is_in_order(standings: [Standing]) -> Bool {
  every later in 0..standings.size {
    every earlier in 0..later { not is_ahead(standings[later], standings[earlier]) }
  }
}

fn in_order(standings: [Standing]) -> List<Standing> {
  claim is_permutation(result, standings) and is_in_order(result)

  standings.sorted_by(standing => (-i128(standing.score), Int(standing.cart.flavor)))
}

// Every cart's standing, with the winner first.
pub fn standings(rule: Rule, crowd: [Point], lineup: Lineup) -> List<Standing> {
  claim result.size == lineup.carts.size

  match rule {
    :single => by_votes(crowd, lineup)
    :runoff => by_runoff(crowd, lineup)
    :points => by_points(crowd, lineup)
  }
}

// Nobody wins on an empty beach.
pub fn winner(rule: Rule, crowd: [Point], lineup: Lineup) -> Flavor? {
  claim (result is none) == crowd.is_empty()

  if crowd.is_empty() { none } else { standings(rule, crowd, lineup)[0].cart.flavor }
}

fn by_votes(crowd: [Point], lineup: Lineup) -> List<Standing> {
  claim result.size == lineup.carts.size and is_in_order(result)
  claim every i, cart in lineup.carts {
    result.has(Standing { cart, score: crowd.count(sunbather => favorite(sunbather, lineup) == i) })
  }

  counts = votes(crowd, lineup)
  in_order(List.filled_by(counts.size, i => Standing { cart: lineup.carts[i], score: counts[i] }))
}

fn by_points(crowd: [Point], lineup: Lineup) -> List<Standing> {
  claim result.size == lineup.carts.size and is_in_order(result)
  claim every cart in lineup.carts {
    result.has(Standing { cart, score: points(crowd, lineup, cart) })
  }

  in_order(lineup.carts.map(cart => Standing { cart, score: points(crowd, lineup, cart) }))
}

// The two carts with the most votes meet in a final, and the rest keep their places.
fn by_runoff(crowd: [Point], lineup: Lineup) -> List<Standing> {
  spec first_round = by_votes(crowd, lineup)
  claim result.size == lineup.carts.size and result[2..] == first_round[2..]
  claim is_permutation([result[0].cart, result[1].cart], [first_round[0].cart, first_round[1].cart])
  claim result[0].score == backers(crowd, result[0].cart, result[1].cart)
  claim result[1].score == backers(crowd, result[1].cart, result[0].cart)
  claim not is_ahead(result[1], result[0])

  var order = by_votes(crowd, lineup)
  (leader, challenger) = (order[0].cart, order[1].cart)
  order[0].score = backers(crowd, leader, challenger)
  order[1].score = backers(crowd, challenger, leader)
  if is_ahead(order[1], order[0]) { order.swap(0, 1) }
  order
}
