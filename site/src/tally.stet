// Adding up a crowd's ballots.
import ./ballot { favorite, prefers }
import ./grid { Point }
import ./lineup { Cart, Lineup }

// How many sunbathers put each cart first, in the lineup's order.
pub fn votes(crowd: [Point], lineup: Lineup) -> List<Int> {
  claim result.size == lineup.carts.size
  claim every i in 0..result.size {
    result[i] == crowd.count(sunbather => favorite(sunbather, lineup) == i)
  }

  // No ballot is lost, and none is counted twice.
  claim result.sum() == crowd.size

  var counts = List.filled(lineup.carts.size, 0)
  for sunbather in crowd { counts[favorite(sunbather, lineup)] += 1 }
  counts
}

// How many sunbathers would pick `cart` if `rival` were the only other choice.
pub fn backers(crowd: [Point], cart: Cart, rival: Cart) -> Int {
  crowd.count(sunbather => prefers(sunbather, cart, rival))
}

// Between two carts too, every sunbather has exactly one vote.
pub proof fn everyone_backs_one(crowd: [Point], a: Cart, b: Cart) {
  require a.flavor != b.flavor
  claim backers(crowd, a, b) + backers(crowd, b, a) == crowd.size
}

// Each ballot gives a cart one point for every rival that it's ranked above.
pub fn points(crowd: [Point], lineup: Lineup, cart: Cart) -> Int {
  crowd.sum(sunbather => lineup.carts.count(rival => prefers(sunbather, cart, rival)))
}
