// A race that's worked out ahead, on a copy of the beach, until it's clear how it ends.
import ./beach { Beach }
import ./lineup { Lineup }
import ./race { Race }
import ./strategy { Stride }

pub const most_moves = 1000

// A race that's cut off is judged by this many of its last moves.
const last_stretch = 100

// `race` and `beach` are as Play would have them by now. `positions` has the start, and then the
// position after each move.
pub type Trial {
  pub readonly start: Beach,
  pub readonly stride: Stride,
  pub readonly race: Race,
  pub readonly beach: Beach,
  pub readonly positions: List<Lineup>,
  move_limit: Int,
}

pub fn Trial.new(start: Beach, stride: Stride, move_limit: Int = most_moves) -> Trial {
  Trial {
    start,
    stride,
    race: Race(start.lineup),
    beach: start,
    positions: [start.lineup],
    move_limit,
  }
}

pub fn Trial.is_over(self) -> Bool { @race.pattern != :open or @race.move_count >= @move_limit }

// Takes this many turns, or fewer if the race stops first.
pub fn Trial.run(edit self, turns: Size) {
  for _ in 0..turns {
    if @is_over() { return }
    @take_turn()
    if @race.pattern == :open and @race.move_count == @move_limit { @settle_if_stuck() }
  }
}

fn Trial.take_turn(edit self) {
  if @race.advance(edit @beach, @stride) is not none { @positions.push(@beach.lineup) }
}

// It takes one more turn to find that the last move allowed was the last that there is.
fn Trial.settle_if_stuck(edit self) {
  var race = @race, beach = copy @beach
  if race.advance(edit beach, @stride) is none { @race = race }
}

// The positions that a race which has stopped is judged by.
pub fn Trial.ending(self) -> [Lineup] {
  @positions.last_items(match @race.pattern {
    :settled => 1
    :looping(length) => length
    :open => min(last_stretch, @race.move_count)
  })
}
