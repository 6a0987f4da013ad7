// How one sunbather votes. A ballot depends on nothing but distances and the tie rule.
import ./grid { Point, squared_distance }
import ./lineup { Cart, Lineup }

// The nearer cart is preferred. If they're equally near, it's the one that's first in the alphabet.
pub fn prefers(sunbather: Point, a: Cart, b: Cart) -> Bool {
  to_a = squared_distance(sunbather, a.spot.center())
  to_b = squared_distance(sunbather, b.spot.center())
  to_a < to_b or (to_a == to_b and Int(a.flavor) < Int(b.flavor))
}

// Nobody is undecided between two carts, and nobody backs both.
pub proof fn always_decides(sunbather: Point, a: Cart, b: Cart) {
  require a.flavor != b.flavor
  claim prefers(sunbather, a, b) != prefers(sunbather, b, a)
}

// Every cart, from the sunbather's first choice to their last.
pub fn ranking(sunbather: Point, lineup: Lineup) -> List<Cart> {
  claim is_permutation(result, lineup.carts)
  claim every later in 0..result.size {
    every earlier in 0..later { not prefers(sunbather, result[later], result[earlier]) }
  }

  lineup.carts.sorted_by(
    cart => (squared_distance(sunbather, cart.spot.center()), Int(cart.flavor))
  )
}

// The position in the lineup of the sunbather's first choice.
pub fn favorite(sunbather: Point, lineup: Lineup) -> Int {
  claim 0 <= result < lineup.carts.size
  claim every i, rival in lineup.carts {
    i == result or prefers(sunbather, lineup.carts[result], rival)
  }

  var best = 0
  for i in 1..lineup.carts.size {
    if prefers(sunbather, lineup.carts[i], lineup.carts[best]) { best = i }
  }

  best
}
