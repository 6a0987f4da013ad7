import ./helpers { Near, cart, crowd_from, group, lineup_from, lineup_of, spot }

fn lone_sunbather() -> Beach {
  lineup = lineup_of([cart(:cherry, 14, 10), cart(:mint, 2, 10)])
  Beach { crowd: group(1, 10, 10), lineup, rule: :single }
}

test "a cart goes no farther than it has to" {
  expect best_move(lone_sunbather(), 1, :leaps) == spot(7, 10)
}

test "a cart stays put if no step helps, or if it has every vote already" {
  expect best_move(lone_sunbather(), 1, :steps) is none
  expect best_move(lone_sunbather(), 0, :leaps) is none
}

test "a small step is up to two spots each way, and a leap can cross the beach" {
  expect Stride.steps.allows(spot(5, 5), spot(7, 3))
  expect not Stride.steps.allows(spot(5, 5), spot(8, 5))
  expect not Stride.steps.allows(spot(5, 5), spot(5, 2))
  expect Stride.leaps.allows(spot(0, 0), spot(39, 24))
}

test "a place is worth more than any score" {
  expect Outcome { place: 1, score: 3 }.is_better_than(Outcome { place: 2, score: 90 })
  expect Outcome { place: 2, score: 4 }.is_better_than(Outcome { place: 2, score: 3 })
  expect not Outcome { place: 2, score: 3 }.is_better_than(Outcome { place: 2, score: 3 })
}

test "no step would have gone better than the one that's taken" (
  rule: Rule,
  people: [(Near, Near)],
  carts: [(Flavor, Near, Near)],
) {
  beach = Beach { crowd: crowd_from(people), lineup: lineup_from(carts), rule }
  mover = beach.lineup.carts[1]
  taken =
    beach.dropped(mover.flavor, best_move(beach, 1, :steps) else mover.spot) else panic("blocked")
  reached = outcome(rule, taken.tally(), mover.flavor)
  for across in i8(-2)..=2 {
    for down in i8(-2)..=2 {
      to = mover.spot.shifted(across, down) else continue
      other = beach.dropped(mover.flavor, to) else continue
      expect not outcome(rule, other.tally(), mover.flavor).is_better_than(reached)
    }
  }
}
