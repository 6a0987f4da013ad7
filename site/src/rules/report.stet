// What a race came to: how far from the middle it leaves the carts, and who wins.
import ./beach { Beach }
import ./crowd
import ./election { Rule }
import ./grid { Point, spot_size, squared_distance }
import ./lineup { Flavor, Lineup }
import ./trial { Trial }

// A distance as the page shows it.
pub type Spots = Decimal(1)

// How many of an ending's positions a cart wins.
pub data Wins { key flavor: Flavor, positions: Int }

pub data Report { trial: Trial, distance: Spots, wins: List<Wins> }

pub fn Report.of(take trial: Trial) -> Report {
  middle = crowd.middle(trial.start.crowd) else panic("an empty beach has no races")
  winners = trial.ending().map(lineup => Beach { ..trial.start, lineup }.winner())
  Report { distance: spots_from(middle, trial.ending()), wins: count_wins(winners), trial }
}

// The carts' average distance from the middle, which is averaged over the positions and then
// rounded.
pub fn spots_from(middle: Point, positions: [Lineup]) -> Spots {
  require not positions.is_empty()

  total = positions.sum(lineup => {
    units = lineup.carts.sum(cart => F64(squared_distance(middle, cart.spot.center())).sqrt())
    units / F64(lineup.carts.size * spot_size)
  })

  Spots.read((total / F64(positions.size)).to_fixed(1)) else panic("that's no distance")
}

// Most first and then by the alphabet, without the carts that never win.
fn count_wins(winners: [Flavor?]) -> List<Wins> {
  claim every wins in result {
    wins.positions > 0 and wins.positions == winners.count(winner => winner == wins.flavor)
  }

  claim every flavor: Flavor {
    not winners.has(some(flavor)) or any wins in result { wins.flavor == flavor }
  }

  claim every at in 1..result.size {
    (earlier, later) = (result[at - 1], result[at])
    earlier.positions > later.positions
      or (earlier.positions == later.positions and Int(earlier.flavor) < Int(later.flavor))
  }

  Flavor.all
    .map(flavor => Wins { flavor, positions: winners.count(winner => winner == flavor) })
    .filter(wins => wins.positions > 0)
    .sorted_by(wins => (-wins.positions, Int(wins.flavor)))
}

// The rules that leave the carts nearest the middle, and farthest. If they all tie, each is in
// both.
pub data Extremes { nearest: List<Rule>, farthest: List<Rule> }

pub fn Extremes.of(distances: [(Rule, Spots)]) -> Extremes {
  Extremes {
    nearest: distances.filter(it => distances.all(other => it.1 <= other.1)).map(it => it.0),
    farthest: distances.filter(it => distances.all(other => it.1 >= other.1)).map(it => it.0),
  }
}
