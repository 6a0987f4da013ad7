// A race that's worked out ahead, on a copy of the beach, until it's clear how it ends.
import ./beach { Beach }
import ./lineup { Lineup }
import ./race { Race }
import ./strategy { Stride, improves }

pub const most_moves = 1000

// A race that's cut off is judged by this many of its last moves.
const last_stretch = 100

// `race` and `beach` are as Play would have them by now. `positions` has the start, and then the
// position after each move.
pub type Trial {
  pub readonly start: Beach,
  pub readonly stride: Stride,
  pub readonly race: Race,
  pub readonly beach: Beach,
  pub readonly positions: List<Lineup>,
  move_limit: Int,
}
  claim @positions.size == @race.move_count + 1 and @positions[0] == @start.lineup
  claim @race.start == @start.lineup
  claim @beach.crowd == @start.crowd and @beach.rule == @start.rule
  claim @beach.lineup == @positions[@positions.size - 1]
  // It's the race that Play gives, move for move. Finding that it has settled takes one more turn.
  claim every at, lineup in @positions { played(@start, @stride, at)?.1.lineup == lineup }
  claim played(@start, @stride, @race.move_count + if @race.pattern == :settled { 1 } else { 0 })
    == some((@race, @beach))
  // Even in a race that nobody watches, a cart moves only when that improves its own result.
  claim every at in 1..@positions.size { is_own_gain(@start, @positions[at - 1], @positions[at]) }

// Just one cart has moved, to a spot where a full count goes better for it.
spec fn is_own_gain(start: Beach, before: Lineup, after: Lineup) -> Bool {
  any cart in after.carts {
    before.has(cart.flavor)
      and before.moved(cart.flavor, cart.spot) == after
      and improves(Beach { ..start, lineup: before }, cart.flavor, cart.spot)
  }
}

// The race and the beach after a new race has had this many turns, one at a time, as in Play.
spec fn played(start: Beach, stride: Stride, turns: Int) -> (Race, Beach)? {
  if turns <= 0 { return (Race(start.lineup), start) }
  (race, beach) = try played(start, stride, turns - 1)
  after_turn(race, beach, stride)
}

// A claim can't call `advance` itself, since that edits its arguments.
fn after_turn(take race: Race, take beach: Beach, stride: Stride) -> (Race, Beach)? {
  race.advance(edit beach, stride)
  (race, beach)
}

pub fn Trial.new(start: Beach, stride: Stride, move_limit: Int = most_moves) -> Trial {
  claim result.start == start and result.stride == stride
  claim result.beach == start and result.race == Race(start.lineup)

  Trial {
    start,
    stride,
    race: Race(start.lineup),
    beach: start,
    positions: [start.lineup],
    move_limit,
  }
}

pub fn Trial.is_over(self) -> Bool { @race.pattern != :open or @race.move_count >= @move_limit }

// Takes this many turns, or fewer if the race stops first.
pub fn Trial.run(edit self, turns: Size) {
  claim @start == old @start and @stride == old @stride
  claim if old @is_over() { identical(self, old self) }
  claim @race.move_count <= max(old @race.move_count, @move_limit)

  for _ in 0..turns {
    if @is_over() { return }
    @take_turn()
    if @race.pattern == :open and @race.move_count == @move_limit { @settle_if_stuck() }
  }
}

fn Trial.take_turn(edit self) {
  proved require @race.pattern == :open

  if @race.advance(edit @beach, @stride) is not none { @positions.push(@beach.lineup) }
}

// It takes one more turn to find that the last move allowed was the last that there is.
fn Trial.settle_if_stuck(edit self) {
  proved require @race.pattern == :open

  var race = @race, beach = copy @beach
  if race.advance(edit beach, @stride) is none { @race = race }
}

// The positions that a race which has stopped is judged by.
pub fn Trial.ending(self) -> [Lineup] {
  @positions.last_items(match @race.pattern {
    :settled => 1
    :looping(length) => length
    :open => min(last_stretch, @race.move_count)
  })
}
