import ./election { Rule }
import ./helpers { Near, crowd_from, lineup_from }
import ./lineup { Flavor }
import ./race { Pattern }
import ./scenes { Scene }

fn finished(start: Beach, move_limit: Int) -> Trial {
  var trial = Trial(start, :steps, move_limit: move_limit)
  while not trial.is_over() { trial.run(7) }
  trial
}

test "on any beach, a trial makes the moves that a race does, and stops where it should" (
  rule: Rule,
  people: [(Near, Near)],
  carts: [(Flavor, Near, Near)],
  limit: Near,
) {
  set_time_limit(2m)
  start = Beach { crowd: crowd_from(people), lineup: lineup_from(carts), rule }
  move_limit = 1 + limit * limit
  trial = finished(start, move_limit)

  var beach = copy start, race = Race(start.lineup)
  expect trial.positions[0] == start.lineup
  for position in trial.positions[1..] {
    expect race.pattern == :open and race.move_count < move_limit
    expect race.advance(edit beach, :steps) is not none and beach.lineup == position
  }

  expect trial.beach == beach
  if trial.race.pattern == :settled { expect race.advance(edit beach, :steps) is none }
  expect trial.race == race
  if race.pattern == :open {
    expect race.move_count == move_limit and race.advance(edit beach, :steps) is not none
  }
}

test "a race that settles with the last move allowed isn't said to be still moving" {
  set_time_limit(2m)
  (move_limit, moves, pattern) =
    each((23, 23, Pattern.open), (24, 24, Pattern.settled), (25, 24, Pattern.settled))
  trial = finished(Scene.middle.beach(), move_limit)
  expect trial.race.move_count == moves and trial.race.pattern == pattern
  expect trial.ending() == trial.positions[if pattern == :settled { 24 } else { 1 }..]
}

test "a loop that's announced by the last move allowed is a loop, and its ending is one round" {
  set_time_limit(2m)
  huddle = Beach { ..Scene.scatter.beach(), rule: :points }
  expect finished(huddle, 19).race.pattern == :open
  trial = finished(huddle, 20)
  expect trial.race.pattern == :looping(6) and trial.ending() == trial.positions[15..21]
}

test "a race that's cut off ends with its last 100 moves" {
  set_time_limit(2m)
  trial = finished(Scene.three_winners.beach(), 103)
  expect trial.race.pattern == :open and trial.ending() == trial.positions[4..104]
}
