import ./helpers { cart, lineup_of }

fn flavors(sunbather: Point, lineup: Lineup) -> Text {
  ranking(sunbather, lineup).map(choice => "{choice.flavor.name}").join(" ")
}

test "a ballot runs from the nearest cart to the farthest, as the crow flies" {
  // From the first spot, Plum is 5 spots away on a slant, Mint is 6 and Cherry is 7.
  lineup = lineup_of([cart(:cherry, 0, 7), cart(:mint, 6, 0), cart(:plum, 3, 4)])
  expect flavors(Point { x: 12, y: 12 }, lineup) == "plum mint cherry"
  expect favorite(Point { x: 12, y: 12 }, lineup) == 2
}

test "exactly halfway, the alphabet decides, and one step over it doesn't" {
  lineup = lineup_of([cart(:mint, 0, 0), cart(:cherry, 2, 0)])
  expect flavors(Point { x: 36, y: 300 }, lineup) == "cherry mint"
  expect favorite(Point { x: 36, y: 300 }, lineup) == 0
  expect flavors(Point { x: 35, y: 300 }, lineup) == "mint cherry"
  expect favorite(Point { x: 35, y: 300 }, lineup) == 1
}
