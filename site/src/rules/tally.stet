// Adding up a crowd's ballots. One tally has all that any of the voting rules needs.
import ./ballot { favorite, prefers }
import ./grid { Point }
import ./lineup { Cart, Flavor, Lineup, fewest_carts }

// `votes[i]` is how many ballots put cart i first, and `backers[i][j]` is how many rank it above
// cart j.
pub data Tally { carts: List<Cart>, ballots: Size, votes: List<Int>, backers: List<List<Size>> }
  where fewest_carts <= carts.size <= Flavor.all.size
    and votes.size == carts.size
    and backers.size == carts.size
    and backers.all(row => row.size == carts.size)

pub fn Tally.of(crowd: [Point], lineup: Lineup) -> Tally {
  claim result.carts == lineup.carts and result.ballots == crowd.size
  claim every i in 0..lineup.carts.size {
    result.votes[i] == crowd.count(sunbather => favorite(sunbather, lineup) == i)
  }

  claim every i, cart in lineup.carts {
    every j, rival in lineup.carts { result.backers[i][j] == backers(crowd, cart, rival) }
  }

  // No ballot is lost, and none is counted twice.
  claim result.votes.sum() == crowd.size

  var votes = List.filled(lineup.carts.size, 0)
  for sunbather in crowd { votes[favorite(sunbather, lineup)] += 1 }
  pairs = lineup.carts.map(cart => lineup.carts.map(rival => backers(crowd, cart, rival)))
  Tally { carts: lineup.carts, ballots: crowd.size, votes, backers: pairs }
}

// Each ballot gives a cart one point for every rival that it's ranked above.
pub fn Tally.points(self, cart: Int) -> Int {
  require 0 <= cart < @carts.size
  claim never panics

  @backers[cart].sum()
}

// How many ballots rank `cart` above `rival`.
pub fn Tally.head_to_head(self, cart: Cart, rival: Cart) -> Int {
  require @carts.has(cart) and @carts.has(rival)
  claim never panics

  @backers[@position_of(cart)][@position_of(rival)]
}

fn Tally.position_of(self, cart: Cart) -> Int {
  @carts.find(cart) else panic("that cart isn't in the tally")
}

// How many sunbathers would pick `cart` if `rival` were the only other choice.
pub fn backers(crowd: [Point], cart: Cart, rival: Cart) -> Size {
  crowd.count(sunbather => prefers(sunbather, cart, rival))
}

// Between two carts too, every sunbather has exactly one vote.
pub proof fn everyone_backs_one(crowd: [Point], a: Cart, b: Cart) {
  require a.flavor != b.flavor
  claim backers(crowd, a, b) + backers(crowd, b, a) == crowd.size
}
