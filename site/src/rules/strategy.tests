import ./helpers { Near, cart, crowd_from, group, lineup_from, lineup_of, scattered_beach, spot }
import ./grid

fn lone_sunbather() -> Beach {
  lineup = lineup_of([cart(:cherry, 14, 10), cart(:mint, 2, 10)])
  Beach { crowd: group(1, 10, 10), lineup, rule: :single }
}

test "a cart goes no farther than it has to" {
  expect best_move(lone_sunbather(), 1, :leaps) == spot(7, 10)
}

test "a cart stays put if no step helps, or if it has every vote already" {
  expect best_move(lone_sunbather(), 1, :steps) is none
  expect best_move(lone_sunbather(), 0, :leaps) is none
}

test "a small step is up to two spots each way, and a leap can cross the beach" {
  expect Stride.steps.allows(spot(5, 5), spot(7, 3))
  expect not Stride.steps.allows(spot(5, 5), spot(8, 5))
  expect not Stride.steps.allows(spot(5, 5), spot(5, 2))
  expect Stride.leaps.allows(spot(0, 0), spot(39, 24))
}

test "a place is worth more than any score" {
  expect Outcome { place: 1, score: 3 }.is_better_than(Outcome { place: 2, score: 90 })
  expect Outcome { place: 2, score: 4 }.is_better_than(Outcome { place: 2, score: 3 })
  expect not Outcome { place: 2, score: 3 }.is_better_than(Outcome { place: 2, score: 3 })
}

// Tries a full count on every spot, and sorts them by what the README says that a cart wants.
fn plain_move(beach: Beach, mover: Cart, stride: Stride) -> Spot? {
  var choices = List<(Int, Int, Int, Int, Int)>()
  for to in grid.all_spots {
    (across, down) = (to.column - mover.spot.column, to.row - mover.spot.row)
    if stride == :steps and max(across.abs(), down.abs()) > 2 { continue }
    after = beach.dropped(mover.flavor, to) else continue
    for place, standing in after.standings() {
      if standing.cart.flavor != mover.flavor { continue }
      choices.push((place, -standing.score, across * across + down * down, to.row, to.column))
    }
  }

  (_, _, distance, row, column) = choices.min() else panic("a cart can always stay put")
  if distance == 0 { none } else { spot(column, row) }
}

test "every cart steps to the best spot in reach, and the nearest of equals" (
  rule: Rule,
  people: [(Near, Near)],
  carts: [(Flavor, Near, Near)],
) {
  beach = Beach { crowd: crowd_from(people), lineup: lineup_from(carts), rule }
  for at, mover in beach.lineup.carts {
    expect best_move(beach, at, :steps) == plain_move(beach, mover, :steps)
  }
}

test "every cart leaps to the best spot on the whole beach" (rule: Rule, seed: u16) {
  set_time_limit(2m)
  beach = scattered_beach(rule, seed)
  for at, mover in beach.lineup.carts {
    expect best_move(beach, at, :leaps) == plain_move(beach, mover, :leaps)
  }
}
