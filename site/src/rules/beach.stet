// All that decides an election: who is on the sand, where the carts are, and the rule.
import ./crowd { Crowd }
import ./election { Rule, Standing }
import ./grid { Spot }
import ./lineup { Flavor, Lineup }
import ./tally { Tally }

pub data Beach { crowd: Crowd, lineup: Lineup, rule: Rule }

pub fn Beach.tally(self) -> Tally { Tally.of(@crowd, @lineup) }

pub fn Beach.standings(self) -> List<Standing> { election.standings(@rule, @tally()) }

pub fn Beach.winner(self) -> Flavor? {
  claim never panics

  election.winner(@rule, @tally())
}

// The beach after a cart is dropped on a spot, or none if a rival stands there.
pub fn Beach.dropped(self, flavor: Flavor, spot: Spot) -> Beach? {
  claim (result is none) == (@lineup.moved(flavor, spot) is none)
  claim if result is some(after) {
    after.crowd == @crowd and after.rule == @rule and after.lineup == @lineup.moved(flavor, spot)
  }

  Beach { ..copy self, lineup: try @lineup.moved(flavor, spot) }
}
