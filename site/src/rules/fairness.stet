// What must never happen, whatever the counting code does. These are worded from the side of the
// sunbathers and the carts, and don't follow the code's steps.
import ./ballot { favorite, ranking }
import ./beach { Beach }
import ./grid { Point, Spot, squared_distance }
import ./lineup { Flavor, Lineup }
import ./results { the_count_is_right }
import ./strategy { improves }
import ./tally { backers, everyone_backs_one }

// Nobody walks past a nearer cart, and the ballot that the page shows begins with the same choice.
pub proof fn nobody_walks_farther(sunbather: Point, lineup: Lineup) {
  spec chosen = lineup.carts[favorite(sunbather, lineup)]
  claim every cart in lineup.carts {
    squared_distance(sunbather, chosen.spot.center())
      <= squared_distance(sunbather, cart.spot.center())
  }

  claim ranking(sunbather, lineup)[0] == chosen
}

// Under a single vote, a cart with more than half of the first choices is never denied.
pub proof fn a_majority_wins(beach: Beach, at: Int) {
  require beach.rule == :single and 0 <= at < beach.lineup.carts.size
  require 2 * beach.crowd.count(sunbather => favorite(sunbather, beach.lineup) == at)
    > beach.crowd.size
  claim beach.winner() == beach.lineup.carts[at].flavor
}

// A runoff never elects a cart that most people would swap for the runner-up.
pub proof fn a_final_is_won_fairly(beach: Beach) {
  require beach.rule == :runoff

  spec order = beach.standings()
  claim 2 * backers(beach.crowd, order[1].cart, order[0].cart) <= beach.crowd.size

  the_count_is_right(beach)
  prove order[0].cart != order[1].cart
  everyone_backs_one(beach.crowd, order[0].cart, order[1].cart)
}

// No cart throws away a win for the sake of more votes.
pub proof fn a_winner_stays_a_winner(beach: Beach, flavor: Flavor, spot: Spot) {
  require beach.lineup.has(flavor) and beach.winner() == flavor and improves(beach, flavor, spot)
  claim beach.dropped(flavor, spot)?.winner() == flavor
}
