// What the page says about an election.
import ./rules/beach { Beach }
import ./rules/crowd
import ./rules/election { Rule, Standing }
import ./rules/grid { Point, spot_count }
import ./rules/lineup { Cart, Flavor, Lineup }
import ./rules/race { Move, Race }
import ./rules/report { Extremes, spots_from }
import ./rules/strategy { Stride }
import ./rules/tally { Tally }
import ./rules/trial { Trial }

pub table rule_title(rule: Rule) -> Str {
  :single => "Single vote"
  :runoff => "Runoff"
  :points => "Points for rankings"
}

pub table rule_summary(rule: Rule) -> Str {
  :single => "Most first choices wins."
  :runoff => "The top two meet in a final."
  :points => "A point per cart ranked below."
}

pub fn verdict(winner: Flavor?) -> Text {
  if winner is some(flavor) { "{flavor.label} wins" } else { "No votes yet" }
}

pub fn score(rule: Rule, count: Int) -> Text {
  if rule == :points {
    count.with_noun("point", "points")
  } else {
    count.with_noun("vote", "votes")
  }
}

pub fn winning_spots(flavor: Flavor, count: Int) -> Text {
  if count == 0 { return "{flavor.label} can't win from any spot." }
  "{flavor.label} would win from {count} of the {spot_count.with_commas()} spots."
}

pub fn ballot(choices: [Cart]) -> Text {
  List.filled_by(choices.size, at => "{at + 1}. {choices[at].flavor.label}").join(", ")
}

// In a runoff, the scores alone don't say which round they're from.
pub fn round_note(rule: Rule, tally: Tally, standing: Standing, place: Int) -> Text? {
  if rule != :runoff or tally.ballots == 0 { return none }
  if place > 2 { return "out in round one" }
  "in the final, from {tally.votes[try tally.carts.find(standing.cart)]} in the first round"
}

// Points out a cart that most people prefer to each of its rivals.
pub fn one_on_one(tally: Tally, winner: Flavor?) -> Text {
  if tally.ballots == 0 { return "Nobody is here to vote." }
  champion = tally.carts.first_where(cart => tally.carts.all(rival => {
    rival == cart or 2 * tally.head_to_head(cart, rival) > tally.ballots
  })) else return "No cart has a majority against every rival, one on one."

  ending = if winner == champion.flavor { "too" } else { "yet it loses" }
  "{champion.flavor.label} would beat every rival one on one, {ending}."
}

pub fn progress(race: Race, stride: Stride) -> Text {
  match race.pattern {
    :settled => {
      how = if stride == :steps { "with a small step" } else { "anywhere" }
      "Settled after {race.move_count.with_noun("move", "moves")}. No cart can do better {how}."
    }
    :looping(length) =>
      "Move {race.move_count}: the carts are going round a loop of {length} moves."
    :open => if race.moves.last() is some(move) {
      "Move {race.move_count}: {gain(move)}."
    } else {
      "Press Play to try again."
    }
  }
}

fn gain(move: Move) -> Text {
  (name, before, after) = (move.flavor.label, move.before, move.after)
  opening = if move.is_tow { "{name} was towed. It" } else { "{name}" }
  if after.place < before.place {
    return "{opening} climbs from {ordinal(before.place)} to {ordinal(after.place)}"
  }

  "{opening} stays {ordinal(after.place)}, and goes from {before.score.with_commas()} to {score(move.rule, after.score)}"
}

fn ordinal(place: Int) -> Text {
  match place {
    1 => "1st"
    2 => "2nd"
    3 => "3rd"
    else => "{place}th"
  }
}

// Whether a race has drawn the carts in to the middle, or driven them out.
pub fn drift(sunbathers: [Point], start: Lineup, now: Lineup) -> Text {
  middle = crowd.middle(sunbathers) else return ""
  "The carts average {spots_from(middle, [now])} spots from the middle. They started at {spots_from(middle, [start])}."
}

pub fn starting_line(start: Beach, stride: Stride) -> Text {
  middle = crowd.middle(start.crowd) else return ""
  "The carts start {spots_from(middle, [start.lineup])} spots from the middle, and take {stride.label.lower_ascii()}."
}

pub fn how_it_stopped(race: Race) -> Text {
  moves = race.move_count.with_noun("move", "moves")
  match race.pattern {
    :settled => if race.move_count == 0 {
      "Settled with no move."
    } else {
      "Settled after {moves}."
    }
    :looping(length) => "A loop of {length} moves, found at move {race.move_count.with_commas()}."
    :open => "Still moving after {moves}."
  }
}

pub fn changing_winner(trial: Trial) -> Text {
  which = if trial.race.pattern == :open { "last" } else { "loop's" }
  "Wins in the {which} {trial.ending().size} positions:"
}

pub fn extremes(found: Extremes) -> Text {
  if found.nearest == found.farthest {
    return "All three rules tie: they leave the carts equally far from the middle."
  }

  "Nearest the middle: {together(found.nearest)}. Farthest: {together(found.farthest)}."
}

fn together(rules: [Rule]) -> Text {
  names = rules.map(rule => "{rule_title(rule)}").join(" and ")
  if rules.size > 1 { "{names}, tied" } else { names }
}
