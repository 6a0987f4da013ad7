import ./helpers { cart, lineup_of, spot }

fn pair() -> Lineup { lineup_of([cart(:mint, 5, 5), cart(:cherry, 9, 9)]) }

test "the order that settles ties is the alphabet's, as the page says" {
  expect Flavor.all.map(flavor => "{flavor.label}").is_sorted()
}

test "a new cart takes its place in the alphabet" {
  three = pair().added(cart(:blueberry, 1, 1))
  expect three?.carts == [cart(:blueberry, 1, 1), cart(:cherry, 9, 9), cart(:mint, 5, 5)]
}

test "a flavor can't be out twice, and a spot can't be shared" {
  expect pair().added(cart(:mint, 1, 1)) is none
  expect pair().added(cart(:plum, 5, 5)) is none
  expect pair().moved(:cherry, spot(5, 5)) is none
}

test "a cart can be put on a free spot, or back on its own" {
  expect pair().moved(:mint, spot(0, 24))?.carts == [cart(:cherry, 9, 9), cart(:mint, 0, 24)]
  expect pair().moved(:mint, spot(5, 5)) == pair()
}

test "the last two carts have to stay" {
  expect pair().added(cart(:plum, 1, 1))?.without(:plum) == pair()
  expect pair().without(:mint) is none
}
