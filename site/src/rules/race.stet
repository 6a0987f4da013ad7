// The carts take turns to improve their positions, and a Race remembers how that has gone.
import ./beach { Beach }
import ./election { Rule }
import ./grid { Spot }
import ./lineup { Cart, Flavor, Lineup }
import ./paper { first_choices }
import ./strategy { Outcome, Stride, best_move, improves, is_best_move, is_stuck, outcome }
import ./tow { has_no_tow, is_nearest_tow, nearest_tow }

// A race may never end, so it keeps only this many of its latest moves and positions.
const moves_kept = 150
const positions_kept = 1000

// The outcomes are under the rule that held at the time.
pub data Move {
  flavor: Flavor,
  from: Spot,
  to: Spot,
  rule: Rule,
  before: Outcome,
  after: Outcome,
  is_tow: Bool = false,
}

// A loop's length is in moves.
pub type Pattern = open | settled | looping(length: Int)

data Position { lineup: Lineup, turn: Size }

pub type Race {
  pub readonly start: Lineup,
  pub readonly moves: List<Move> = [],
  pub readonly move_count: Int = 0,
  pub readonly pattern: Pattern = :open,
  turn: Size = 0,
  seen: List<Position> = [],
}

pub fn Race.new(start: Lineup) -> Race { Race { start } }

// Moves the next cart that can do better. A cart that can't is passed over, and if they all are,
// the race has settled.
pub fn Race.advance(edit self, edit beach: Beach, stride: Stride) -> ignorable Move? {
  claim if result is some(move) {
    improves(old beach, move.flavor, move.to) and (old beach).dropped(move.flavor, move.to) == beach
  }

  claim if result is some(move) {
    (old beach).lineup.position_of(move.flavor) is some(mover)
      and (old beach).lineup.carts[mover].spot == move.from
      and is_next_move(old beach, stride, old @turn, mover, move.to)
      and @turn == (mover + 1) % beach.lineup.carts.size
  }

  // Only a stranded cart goes out of reach, and it's somebody's first choice where it lands.
  claim if result is some(move) and not stride.allows(move.from, move.to) {
    is_stranded(old beach, Cart { flavor: move.flavor, spot: move.from })
      and first_choices(beach, Cart { flavor: move.flavor, spot: move.to }) > 0
  }

  // What the page reports of a move is what happened.
  claim if result is some(move) {
    move.rule == beach.rule
      and move.before == outcome(beach.rule, (old beach).tally(), move.flavor)
      and move.after == outcome(beach.rule, beach.tally(), move.flavor)
      and move.is_tow == not stride.allows(move.from, move.to)
  }

  claim if result is some(move) and stride == :leaps { not move.is_tow }

  // Every move counts once, however far it goes.
  claim @move_count == old @move_count + Int(result is not none)

  claim if result is none { identical(beach, old beach) and is_settled(beach, stride) }

  (mover, to) = next_move(beach, stride, @turn) else {
    @pattern = :settled
    return none
  }

  cart = beach.lineup.carts[mover]
  prove beach.lineup.position_of(cart.flavor) == mover
  before = outcome(beach.rule, beach.tally(), cart.flavor)
  @remember(beach.lineup)
  beach = beach.dropped(cart.flavor, to) else never
  after = outcome(beach.rule, beach.tally(), cart.flavor)
  is_tow = not stride.allows(cart.spot, to)
  move = Move { flavor: cart.flavor, from: cart.spot, to, rule: beach.rule, before, after, is_tow }
  @turn = (mover + 1) % beach.lineup.carts.size
  @record(move, beach.lineup)
  move
}

// Under a new rule or stride, the carts may leave a place where they had settled or looped.
pub fn Race.reopen(edit self) {
  @pattern = :open
  @seen.clear()
}

spec fn is_stranded(beach: Beach, cart: Cart) -> Bool {
  first_choices(beach, cart) == 0 and is_stuck(beach, cart, :steps)
}

// A cart takes its best spot in reach, or with small steps its nearest tow if it's stranded.
spec fn goes_to(beach: Beach, cart: Cart, stride: Stride, to: Spot) -> Bool {
  is_best_move(beach, cart, stride, to)
    or (stride == :steps and is_stranded(beach, cart) and is_nearest_tow(beach, cart, to))
}

// A cart has no better spot in reach, and nowhere to be towed.
spec fn stays_put(beach: Beach, cart: Cart, stride: Stride) -> Bool {
  is_stuck(beach, cart, stride) and (stride == :leaps or has_no_tow(beach, cart))
}

spec fn is_settled(beach: Beach, stride: Stride) -> Bool {
  every cart in beach.lineup.carts { stays_put(beach, cart, stride) }
}

// The mover goes where it should, and every cart that was passed over on the way to it had to stay.
spec fn is_next_move(beach: Beach, stride: Stride, turn: Int, mover: Int, to: Spot) -> Bool {
  0 <= mover < beach.lineup.carts.size
    and goes_to(beach, beach.lineup.carts[mover], stride, to)
    and every at, cart in beach.lineup.carts {
      is_passed_over = if turn <= mover { turn <= at < mover } else { at >= turn or at < mover }
      not is_passed_over or stays_put(beach, cart, stride)
    }
}

// The first cart that has a better spot, going round the lineup from `turn`, and that spot.
fn next_move(beach: Beach, stride: Stride, turn: Size) -> (Size, Spot)? {
  claim if result is some((mover, to)) { is_next_move(beach, stride, turn, mover, to) }
  claim if result is none { is_settled(beach, stride) }

  count = beach.lineup.carts.size
  for mover in turn..count {
    if destination(beach, mover, stride) is some(to) { return (mover, to) }
  }

  for mover in 0..min(turn, count) {
    if destination(beach, mover, stride) is some(to) { return (mover, to) }
  }

  none
}

// A leap has already looked at every spot, so only small steps can call for a tow.
fn destination(beach: Beach, mover: Int, stride: Stride) -> Spot? {
  require 0 <= mover < beach.lineup.carts.size
  spec moving = beach.lineup.carts[mover]
  claim if result is some(to) { goes_to(beach, moving, stride, to) }
  claim if result is none { stays_put(beach, moving, stride) }

  in_reach = best_move(beach, mover, stride)
  if in_reach is none and stride == :steps { nearest_tow(beach, mover) } else { in_reach }
}

fn Race.remember(edit self, lineup: Lineup) {
  @seen.push(Position { lineup, turn: @turn })
  if @seen.size > positions_kept { @seen.remove(0) }
}

// Carts choose without chance, so once a position comes up again, it always will.
fn Race.record(edit self, move: Move, lineup: Lineup) {
  @move_count += 1
  @moves.push(move)
  if @moves.size > moves_kept { @moves.remove(0) }
  if @seen.find_last(Position { lineup, turn: @turn }) is some(at) {
    @pattern = :looping(@seen.size - at)
  }
}
