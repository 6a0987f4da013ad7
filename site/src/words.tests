import ./rules/helpers { cart, group, lineup_of, spot }
import ./rules/strategy { Outcome }

test "a move is told by its place if that changed, and otherwise by its score" {
  move = Move {
    flavor: :plum,
    from: spot(0, 0),
    to: spot(1, 1),
    rule: :points,
    before: Outcome { place: 4, score: 9 },
    after: Outcome { place: 4, score: 12 },
  }

  expect gain(move) == "Plum stays 4th, and goes from 9 to 12 points"
  expect gain(Move { ..move, after: Outcome { place: 2, score: 8 } })
    == "Plum climbs from 4th to 2nd"
}

test "drift is the carts' average distance from the crowd's middle, in spots" {
  sunbathers = group(1, 8, 10) + group(1, 12, 10)
  start = lineup_of([cart(:mint, 13, 14), cart(:plum, 0, 10)])
  now = lineup_of([cart(:mint, 10, 11), cart(:plum, 8, 10)])
  expect drift(sunbathers, start, now)
    == "The carts average 1.5 spots from the middle. They started at 7.5."
}

test "an even split is no majority" {
  tally =
    Tally.of(group(2, 0, 0) + group(2, 9, 0), lineup_of([cart(:mint, 0, 0), cart(:plum, 9, 0)]))
  expect one_on_one(tally, Flavor.mint) == "No cart has a majority against every rival, one on one."
}
