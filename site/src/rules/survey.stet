// A quick way to try one cart on many spots. While the other carts stand still, most of the tally
// stays the same, so only the contests that involve the moving cart are counted again.
import ./ballot { favorite, prefers }
import ./grid { Point, Spot }
import ./lineup { Cart, Lineup }
import ./tally { Tally, backers, everyone_backs_one }

// `mover` is the cart's position in the lineup, and `fallbacks` has each sunbather's favorite among
// the other carts.
pub type Survey {
  pub readonly crowd: List<Point>,
  pub readonly lineup: Lineup,
  pub readonly mover: Int,
  fallbacks: List<Int>,
  before: Tally,
}
  claim 0 <= @mover < @lineup.carts.size
  claim @before == Tally.of(@crowd, @lineup)
  claim @fallbacks.size == @crowd.size
  claim every at, sunbather in @crowd { is_fallback(sunbather, @lineup, @mover, @fallbacks[at]) }

pub fn Survey.new(crowd: [Point], lineup: Lineup, mover: Int) -> Survey {
  require 0 <= mover < lineup.carts.size
  claim result.crowd == crowd and result.lineup == lineup and result.mover == mover

  fallbacks = crowd.map(sunbather => fallback(sunbather, lineup, mover))
  Survey { crowd, lineup, mover, fallbacks, before: Tally.of(crowd, lineup) }
}

// Just what a full count would give with the cart on this spot, or none if a rival stands there.
pub fn Survey.tally_at(self, spot: Spot) -> Tally? {
  spec expected = @lineup.moved(@lineup.carts[@mover].flavor, spot)
  claim (result is none) == (expected is none)
  claim if expected is some(lineup) { result == Tally.of(@crowd, lineup) }

  after = try @lineup.moved(@lineup.carts[@mover].flavor, spot)
  Tally {
    carts: after.carts,
    ballots: @crowd.size,
    votes: @votes_in(after),
    backers: @backers_in(after),
  }
}

// Whether no cart but the mover is anywhere new.
spec fn Survey.covers(self, after: Lineup) -> Bool {
  after.carts.size == @lineup.carts.size
    and every i, cart in @lineup.carts { i == @mover or after.carts[i] == cart }
}

fn Survey.votes_in(self, after: Lineup) -> List<Int> {
  proved require @covers(after)
  claim result == Tally.of(@crowd, after).votes

  var votes = List.filled(after.carts.size, 0)
  for at, sunbather in @crowd {
    rival = @fallbacks[at]
    choice = if prefers(sunbather, after.carts[@mover], after.carts[rival]) {
      @mover
    } else {
      rival
    }

    prove choice == favorite(sunbather, after)
    votes[choice] += 1
  }

  votes
}

fn Survey.backers_in(self, after: Lineup) -> List<List<Size>> {
  proved require @covers(after)
  claim result == Tally.of(@crowd, after).backers

  var pairs = @before.backers
  for i, rival in after.carts {
    invariant pairs.size == after.carts.size and every row in pairs { row.size == pairs.size }
    invariant every a in 0..pairs.size {
      every b in 0..pairs.size {
        is_pending = (a == @mover and b >= i and b != a) or (b == @mover and a >= i and a != b)
        is_pending or pairs[a][b] == backers(@crowd, after.carts[a], after.carts[b])
      }
    }

    if i == @mover { continue }
    won_over = backers(@crowd, after.carts[@mover], rival)
    proof everyone_backs_one(@crowd, after.carts[@mover], rival)
    pairs[@mover][i] = won_over
    pairs[i][@mover] = @crowd.size - won_over
  }

  pairs
}

spec fn is_fallback(sunbather: Point, lineup: Lineup, mover: Int, choice: Int) -> Bool {
  0 <= choice < lineup.carts.size and choice != mover and every i, rival in lineup.carts {
    i == mover or i == choice or prefers(sunbather, lineup.carts[choice], rival)
  }
}

fn fallback(sunbather: Point, lineup: Lineup, mover: Int) -> Int {
  claim is_fallback(sunbather, lineup, mover, result)

  var best = if mover == 0 { 1 } else { 0 }
  for i, cart in lineup.carts {
    if i != mover and prefers(sunbather, cart, lineup.carts[best]) { best = i }
  }

  best
}
