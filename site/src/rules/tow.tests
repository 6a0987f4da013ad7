import ./by_hand { hand_count }
import ./election { Rule }
import ./helpers { Near, cart, crowd_from, group, lineup_from, lineup_of, scattered_beach, spot }
import ./lineup { Flavor }

test "of equally near spots, a cart is towed to the topmost, and then the leftmost" {
  rule = each(Rule.all)
  beside = lineup_of([cart(:blueberry, 8, 12), cart(:cherry, 30, 12)])
  expect nearest_tow(Beach { crowd: group(1, 5, 7) + group(1, 5, 17), lineup: beside, rule }, 1)
    == spot(10, 9)

  below = lineup_of([cart(:blueberry, 12, 3), cart(:cherry, 12, 24)])
  expect nearest_tow(Beach { crowd: group(1, 7, 0) + group(1, 17, 0), lineup: below, rule }, 1)
    == spot(9, 5)

  // Here the topmost isn't the leftmost.
  aslant = lineup_of([cart(:blueberry, 5, 5), cart(:cherry, 20, 20)])
  expect nearest_tow(Beach { crowd: group(1, 5, 6) + group(1, 6, 5), lineup: aslant, rule }, 1)
    == spot(6, 5)
}

test "a cart is towed only as far as a tie if the alphabet would give it the vote" {
  (crowd, rule) = (group(1, 5, 12), each(Rule.all))
  lineup = lineup_of([cart(:blueberry, 30, 12), cart(:cherry, 5, 9)])
  expect nearest_tow(Beach { crowd, lineup, rule }, 0) == spot(8, 12)
  swapped = lineup_of([cart(:blueberry, 5, 9), cart(:cherry, 30, 12)])
  expect nearest_tow(Beach { crowd, lineup: swapped, rule }, 1) == spot(7, 12)
}

test "there's no tow on an empty beach, if nobody can be won, or if the cart has a vote" {
  crowd = each(group(0, 5, 12), group(1, 5, 12), group(2, 5, 11) + group(1, 35, 12))
  lineup = lineup_of([cart(:blueberry, 5, 12), cart(:cherry, 30, 12)])
  expect nearest_tow(Beach { crowd, lineup, rule: each(Rule.all) }, 1) is none
}

test "under points, a winner isn't towed to a first choice that would cost it the election" {
  crowd = group(1, 5, 17) + group(1, 25, 17) + group(1, 25, 7)
  lineup = lineup_of([
    cart(:blueberry, 15, 17), cart(:cherry, 5, 12), cart(:mint, 25, 7), cart(:orange, 30, 17),
  ])

  expect nearest_tow(Beach { crowd, lineup, rule: :single }, 0) == spot(10, 17)
  beach = Beach { crowd, lineup, rule: :points }
  expect beach.winner() == Flavor.blueberry
  expect beach.dropped(:blueberry, spot(10, 17))?.winner() == Flavor.mint
  expect nearest_tow(beach, 0) == spot(20, 17)
}

test "under points, there's no tow if every first choice costs as much as it gains" {
  crowd = group(1, 5, 22) + group(1, 30, 22)
  lineup = lineup_of([
    cart(:blueberry, 15, 22), cart(:cherry, 25, 22), cart(:mint, 5, 22), cart(:orange, 20, 17),
  ])

  expect nearest_tow(Beach { crowd, lineup, rule: :single }, 0) == spot(26, 22)
  expect nearest_tow(Beach { crowd, lineup, rule: :points }, 0) is none
}

// A cart's place and its score, negated, so that less is better.
fn hand_result(rule: Rule, beach: Beach, mover: Cart) -> (Int, Int) {
  order = hand_count(rule, beach.crowd, beach.lineup.carts)
  place = order.find_where(it => it.1 == mover.flavor.name) else panic("a cart wasn't counted")
  (place, order[place].0)
}

// Counts by hand on every spot, from the nearest outward. It asks for a gain only under points,
// since under the other rules a first choice should always be one.
fn plain_tow(beach: Beach, mover: Cart) -> Spot? {
  if hand_result(:single, beach, mover).1 != 0 { return none }
  outward = grid.all_spots.sorted_by(to => {
    ((to.column - mover.spot.column).pow(2) + (to.row - mover.spot.row).pow(2), to.row, to.column)
  })

  now = hand_result(:points, beach, mover)
  for to in outward {
    after = beach.dropped(mover.flavor, to) else continue
    if hand_result(:single, after, mover).1 == 0 { continue }
    if beach.rule != :points or hand_result(:points, after, mover) < now { return to }
  }

  none
}

test "on a crowded patch, every cart's tow is the one that a count by hand finds" (
  rule: Rule,
  people: [(Near, Near)],
  carts: [(Flavor, Near, Near)],
) {
  set_time_limit(2m)
  beach = Beach { crowd: crowd_from(people), lineup: lineup_from(carts), rule }
  for at, mover in beach.lineup.carts { expect nearest_tow(beach, at) == plain_tow(beach, mover) }
}

test "across the whole beach, every cart's tow is the one that a count by hand finds" (
  rule: Rule,
  seed: u16,
) {
  set_time_limit(2m)
  beach = scattered_beach(rule, seed)
  for at, mover in beach.lineup.carts { expect nearest_tow(beach, at) == plain_tow(beach, mover) }
}
