// What the page says about an election.
import ./rules/election { Rule, Standing }
import ./rules/grid { spot_count }
import ./rules/lineup { Cart, Flavor }
import ./rules/tally { Tally }

pub table rule_title(rule: Rule) -> Str {
  :single => "Single vote"
  :runoff => "Runoff"
  :points => "Points for rankings"
}

pub table rule_summary(rule: Rule) -> Str {
  :single => "Most first choices wins."
  :runoff => "The top two meet in a final."
  :points => "A point per cart ranked below."
}

pub fn verdict(winner: Flavor?) -> Text {
  if winner is some(flavor) { "{flavor.label} wins" } else { "No votes yet" }
}

pub fn score(rule: Rule, count: Int) -> Text {
  if rule == :points {
    count.with_noun("point", "points")
  } else {
    count.with_noun("vote", "votes")
  }
}

pub fn winning_spots(flavor: Flavor, count: Int) -> Text {
  if count == 0 { return "{flavor.label} can't win from any spot." }
  "{flavor.label} would win from {count} of the {spot_count.with_commas()} spots."
}

pub fn ballot(choices: [Cart]) -> Text {
  List.filled_by(choices.size, at => "{at + 1}. {choices[at].flavor.label}").join(", ")
}

// In a runoff, the scores alone don't say which round they're from.
pub fn round_note(rule: Rule, tally: Tally, standing: Standing, place: Int) -> Text? {
  if rule != :runoff or tally.ballots == 0 { return none }
  if place > 2 { return "out in round one" }
  "in the final, from {tally.votes[try tally.carts.find(standing.cart)]}"
}

// Points out a cart that most people prefer to each of its rivals.
pub fn one_on_one(tally: Tally, winner: Flavor?) -> Text {
  if tally.ballots == 0 { return "Nobody is here to vote." }
  champion = tally.carts.first_where(cart => tally.carts.all(rival => {
    rival == cart or 2 * tally.head_to_head(cart, rival) > tally.ballots
  })) else return "No cart has a majority against every rival, one on one."

  ending = if winner == champion.flavor { "too" } else { "yet it loses" }
  "{champion.flavor.label} would beat every rival one on one, {ending}."
}
