import ./helpers { cart, group, lineup_from, lineup_of, spot }

test "to win over one sunbather, a cart has to be nearer than its rival, or level and earlier" (
  rule: Rule,
) {
  crowd = group(1, 10, 10)

  // Of the 13 spots within two of the sunbather, Mint stands on one.
  cherry = Forecast(crowd, lineup_of([cart(:mint, 12, 10), cart(:cherry, 0, 0)]), :cherry)
  expect cherry.winning_spots(rule) == 12
  expect cherry.wins_at(rule, spot(8, 10)) and cherry.winner_at(rule, spot(7, 10)) == Flavor.mint
  expect cherry.winner_at(rule, spot(12, 10)) is none

  // Mint loses ties, so it has just the 9 spots that are strictly nearer.
  mint = Forecast(crowd, lineup_of([cart(:cherry, 12, 10), cart(:mint, 0, 0)]), :mint)
  expect mint.winning_spots(rule) == 9
}

test "an empty beach has no winning spots" (rule: Rule) {
  expect Forecast([], lineup_from([]), :cherry).winning_spots(rule) == 0
}
