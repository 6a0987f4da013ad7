import ./election { Rule }
import ./helpers { Near, cart, crowd_from, group, lineup_from, lineup_of, spot }

test "to win over one sunbather, a cart has to be nearer than its rival, or level and earlier" {
  lineup = lineup_of([cart(:mint, 12, 10), cart(:cherry, 0, 0)])
  beach = Beach { crowd: group(1, 10, 10), lineup, rule: :single }

  // Of the 13 spots within two of the sunbather, Mint stands on one.
  cherry = Forecast(beach, :cherry)
  expect cherry.winning_spots() == 12
  expect cherry.wins_at(spot(8, 10)) and cherry.winner_at(spot(7, 10)) == Flavor.mint
  expect cherry.winner_at(spot(12, 10)) is none

  // Mint loses ties, so it has just the 9 spots that are strictly nearer.
  level = Beach { ..beach, lineup: lineup_of([cart(:cherry, 12, 10), cart(:mint, 0, 0)]) }
  expect Forecast(level, :mint).winning_spots() == 9
}

test "an empty beach has no winning spots" (rule: Rule) {
  expect Forecast(Beach { crowd: [], lineup: lineup_from([]), rule }, :cherry).winning_spots() == 0
}
