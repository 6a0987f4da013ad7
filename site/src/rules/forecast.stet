// The map that colors the sand: for each spot, who would win if one cart were dropped there.
import ./beach { Beach }
import ./election { Rule, winner }
import ./grid { Point, Spot, all_spots, spot_count }
import ./lineup { Flavor, Lineup }
import ./survey { Survey }
import ./tally { Tally }

// It has every rule's map, since the page shows them side by side and they share their tallies.
pub type Forecast { pub readonly flavor: Flavor, spots: List<Winners> }
  claim @spots.size == spot_count

data Winners { single: Flavor? = none, runoff: Flavor? = none, points: Flavor? = none }

pub fn Forecast.new(crowd: [Point], lineup: Lineup, flavor: Flavor) -> Forecast {
  require lineup.has(flavor)
  claim never panics
  claim result.flavor == flavor
  claim every spot: Spot {
    result.spots[spot.index()] == winners_after(crowd, lineup, flavor, spot)
  }

  survey = Survey(crowd, lineup, lineup.position_of(flavor) else never)
  spots = List.filled_by(spot_count, index => match survey.tally_at(Spot.at(index)) {
    some(tally) => Winners.of(tally)
    none => Winners {}
  })

  prove every index in 0..spot_count {
    spots[index] == winners_after(crowd, lineup, flavor, Spot.at(index))
  }

  Forecast { flavor, spots }
}

// What a full count would say, with the cart on this spot.
spec fn winners_after(crowd: [Point], lineup: Lineup, flavor: Flavor, spot: Spot) -> Winners {
  after = lineup.moved(flavor, spot) else return Winners {}
  Winners.of(Tally.of(crowd, after))
}

fn Winners.of(tally: Tally) -> Winners {
  Winners {
    single: winner(:single, tally),
    runoff: winner(:runoff, tally),
    points: winner(:points, tally),
  }
}

// This is none where a rival stands, and everywhere on an empty beach.
pub fn Forecast.winner_at(self, rule: Rule, spot: Spot) -> Flavor? {
  winners = @spots[spot.index()]
  match rule {
    :single => winners.single
    :runoff => winners.runoff
    :points => winners.points
  }
}

pub fn Forecast.wins_at(self, rule: Rule, spot: Spot) -> Bool { @winner_at(rule, spot) == @flavor }

pub fn Forecast.winning_spots(self, rule: Rule) -> Int {
  all_spots.count(spot => @wins_at(rule, spot))
}

// A cart can always be dropped on one of its winning spots, and then it wins. On any other spot,
// the cart whose color is there wins.
pub proof fn keeps_its_promise(beach: Beach, flavor: Flavor, spot: Spot) {
  require beach.lineup.has(flavor)

  spec forecast = Forecast(beach.crowd, beach.lineup, flavor)
  claim if forecast.wins_at(beach.rule, spot) {
    beach.dropped(flavor, spot) is some(after) and after.winner() == flavor
  }

  claim if beach.dropped(flavor, spot) is some(after) {
    after.winner() == forecast.winner_at(beach.rule, spot)
  }

  // No spot where it would win is left off the map.
  claim if beach.dropped(flavor, spot)?.winner() == flavor { forecast.wins_at(beach.rule, spot) }
}
