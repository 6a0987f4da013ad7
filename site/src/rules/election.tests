import ./grid { Point }
import ./by_hand { hand_count }
import ./helpers { Near, cart, crowd_from, group, lineup_from, lineup_of }
import ./lineup { Lineup }

fn summary(rule: Rule, crowd: [Point], lineup: Lineup) -> Text {
  standings(rule, Tally.of(crowd, lineup)).map(it => "{it.cart.flavor.name} {it.score}").join(", ")
}

test "the same ballots can elect three different carts" {
  lineup = lineup_of([cart(:blueberry, 0, 0), cart(:mint, 20, 0), cart(:cherry, 30, 0)])
  crowd = group(8, 0, 0) + group(5, 20, 0) + group(6, 30, 0)

  expect summary(:single, crowd, lineup) == "blueberry 8, cherry 6, mint 5"
  expect summary(:runoff, crowd, lineup) == "cherry 11, blueberry 8, mint 5"
  expect summary(:points, crowd, lineup) == "mint 24, cherry 17, blueberry 16"
}

test "the alphabet settles a tie in any round" {
  lineup = lineup_of([cart(:toffee, 0, 0), cart(:plum, 30, 0), cart(:cherry, 20, 0)])
  crowd = group(2, 0, 0) + group(1, 20, 0) + group(1, 30, 0)

  expect summary(:single, crowd, lineup) == "toffee 2, cherry 1, plum 1"
  expect summary(:runoff, crowd, lineup) == "cherry 2, toffee 2, plum 1"
  expect summary(:points, group(1, 20, 0) + group(1, 30, 0), lineup) == "cherry 3, plum 3, toffee 0"
}

test "nobody wins on an empty beach" (rule: Rule) {
  expect winner(rule, Tally.of([], lineup_from([]))) is none
}

test "each rule agrees with a count by hand" (
  rule: Rule,
  people: [(Near, Near)],
  carts: [(Flavor, Near, Near)],
) {
  (crowd, lineup) = (crowd_from(people), lineup_from(carts))
  expected = hand_count(rule, crowd, lineup.carts).map(((score, name)) => "{name} {-score}")
  expect summary(rule, crowd, lineup) == expected.join(", ")
}
