// The map that colors the sand: for each spot, who would win if one cart were dropped there.
import ./beach { Beach }
import ./election
import ./grid { Spot, spot_count }
import ./lineup { Flavor }

pub type Forecast { pub readonly flavor: Flavor, winners: List<Flavor?> }
  claim @winners.size == spot_count

pub fn Forecast.new(beach: Beach, flavor: Flavor) -> Forecast {
  claim result.flavor == flavor
  claim every spot: Spot {
    result.winner_at(spot) == winner_if_dropped(beach, flavor, spot)
  }

  Forecast {
    flavor,
    winners: List.filled_by(spot_count, index => winner_if_dropped(beach, flavor, Spot.at(index))),
  }
}

fn winner_if_dropped(beach: Beach, flavor: Flavor, spot: Spot) -> Flavor? {
  election.winner(beach.rule, beach.crowd, try beach.lineup.moved(flavor, spot))
}

// This is none where a rival stands, and everywhere on an empty beach.
pub fn Forecast.winner_at(self, spot: Spot) -> Flavor? { @winners[spot.index()] }

pub fn Forecast.wins_at(self, spot: Spot) -> Bool { @winner_at(spot) == @flavor }

pub fn Forecast.winning_spots(self) -> Int { @winners.count(winner => winner == @flavor) }

// A cart can always be dropped on one of its winning spots, and then it wins. On any other spot,
// the cart whose color is there wins.
pub proof fn keeps_its_promise(beach: Beach, flavor: Flavor, spot: Spot) {
  claim if Forecast(beach, flavor).wins_at(spot) {
    beach.dropped(flavor, spot) is some(after) and after.winner() == flavor
  }

  claim if beach.dropped(flavor, spot) is some(after) {
    after.winner() == Forecast(beach, flavor).winner_at(spot)
  }
}
