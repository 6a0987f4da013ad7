// Each scene has to do what its story says.
import ./forecast { Forecast }
import ./race { Race }

fn under(rule: Rule, scene: Scene) -> Beach { Beach { ..scene.beach(), rule } }

fn play(edit beach: Beach, moves: Int) -> Race {
  var race = Race(beach.lineup)
  for _ in 0..moves {
    if race.pattern == :open { race.advance(edit beach, :steps) }
  }

  race
}

// How many columns the carts stretch across.
fn spread(beach: Beach) -> Int {
  across = beach.lineup.carts.map(each => each.spot.column).sorted()
  across[across.size - 1] - across[0]
}

test "three rules have three winners, and a single vote leaves Mint nowhere to win" {
  winners = Rule.all.map(rule => under(rule, :three_winners).winner())
  expect winners == [some(Flavor.blueberry), some(Flavor.cherry), some(Flavor.mint)]
  beach = Scene.three_winners.beach()
  expect Forecast(beach.crowd, beach.lineup, :mint).winning_spots(:single) == 0
}

test "Cherry wins without the spoiler, or with a runoff" {
  beach = Scene.spoiler.beach()
  expect beach.winner() == Flavor.blueberry
  expect under(:runoff, :spoiler).winner() == Flavor.cherry
  lineup = beach.lineup.without(:orange) else panic("Orange has to stay")
  expect Beach { ..beach, lineup }.winner() == Flavor.cherry
}

test "two carts meet in the middle" {
  var beach = Scene.middle.beach()
  expect play(edit beach, 40).pattern == :settled
  expect beach.lineup.carts.all(each => 19 <= each.spot.column <= 20 and 11 <= each.spot.row <= 13)
}

test "a single vote scatters five carts, and points huddle them" {
  var scattered = under(:single, :scatter), huddled = under(:points, :scatter)
  expect spread(scattered) == 6
  _ = play(edit scattered, 40)
  _ = play(edit huddled, 40)
  expect spread(scattered) >= 18 and spread(huddled) <= 2
}

test "the chase never ends, and ranges across the sand" {
  set_time_limit(2m)
  var beach = Scene.chase.beach()
  race = play(edit beach, 150)
  :looping(length) = race.pattern else panic("there's no loop")
  lap = race.moves.last_items(length)
  expect lap.any(move => move.to.column < 15) and lap.any(move => move.to.column > 30)
}
