import ./by_hand { hand_count }
import ./code
import ./scenes { Scene }
import ./helpers { Near, cart, crowd_from, group, lineup_from, lineup_of, scattered_beach, spot }

fn three_villages() -> Beach {
  crowd = group(1, 8, 4) + group(1, 32, 4) + group(1, 20, 22)
  Beach { crowd, lineup: lineup_of([cart(:cherry, 20, 10), cart(:mint, 0, 0)]), rule: :single }
}

test "a cart with nothing to gain is passed over, and the race settles when none has" {
  lineup = lineup_of([cart(:cherry, 11, 10), cart(:mint, 12, 10)])
  var beach = Beach { crowd: group(3, 10, 10), lineup, rule: :single }
  var race = Race(lineup)

  expect race.advance(edit beach, :steps) == Move {
    flavor: :mint,
    from: spot(12, 10),
    to: spot(10, 10),
    rule: :single,
    before: Outcome { place: 2, score: 0 },
    after: Outcome { place: 1, score: 3 },
  }

  expect race.pattern == :open
  expect race.advance(edit beach, :steps) is none
  expect race.pattern == :settled and race.move_count == 1 and race.start == lineup
}

test "carts take their turns in alphabetical order" {
  lineup = lineup_of([cart(:mint, 0, 10), cart(:cherry, 39, 10), cart(:plum, 20, 0)])
  crowd = List.filled_by(400, i => spot(i % 40, i / 40 * 2).center())
  var beach = Beach { crowd, lineup, rule: :points }
  var race = Race(lineup)
  for _ in 0..4 { race.advance(edit beach, :steps) }
  expect race.moves.map(move => move.flavor)
    == [Flavor.cherry, Flavor.mint, Flavor.plum, Flavor.cherry]
}

fn has_a_vote(beach: Beach, flavor: Flavor) -> Bool {
  hand_count(:single, beach.crowd, beach.lineup.carts).any(it => it.1 == flavor.name and it.0 != 0)
}

test "on any beach, every move is a gain, and only a stranded cart goes far, to win a vote" (
  rule: Rule,
  seed: u16,
) {
  set_time_limit(2m)
  var beach = scattered_beach(rule, seed)
  var race = Race(beach.lineup)
  for _ in 0..30 {
    earlier = copy beach
    move = race.advance(edit beach, :steps) else break
    expect move.after.is_better_than(move.before)
    if Stride.steps.allows(move.from, move.to) { continue }
    mover = beach.lineup.position_of(move.flavor) else panic("the cart has gone")
    expect best_move(earlier, mover, :steps) is none
    expect not has_a_vote(earlier, move.flavor) and has_a_vote(beach, move.flavor)
  }
}

test "a cart with no votes isn't towed if a small step gains it points" {
  (rule, to) = each((Rule.points, spot(19, 12)), (Rule.single, spot(9, 12)))
  lineup = lineup_of([cart(:blueberry, 10, 12), cart(:cherry, 21, 12), cart(:mint, 20, 12)])
  var beach = Beach { crowd: group(1, 5, 12), lineup, rule }
  var race = Race(lineup)
  race.advance(edit beach, :steps)
  expect beach.lineup.spot_of(:cherry) == to
}

test "a loop that's announced really repeats, at just that length" {
  var beach = three_villages()
  var race = Race(beach.lineup)
  for _ in 0..60 {
    if race.pattern == :open { race.advance(edit beach, :leaps) }
  }

  :looping(length) = race.pattern else panic("there's no loop")
  at_start = beach.lineup
  for step in 1..=length {
    race.advance(edit beach, :leaps)
    expect (beach.lineup == at_start) == (step == length)
  }

  race.reopen()
  race.advance(edit beach, :leaps)
  expect race.pattern == :open
}

test "a long race keeps only its latest moves, and still counts them all" {
  var beach = three_villages()
  var race = Race(beach.lineup)
  for _ in 0..160 { race.advance(edit beach, :leaps) }
  expect race.move_count == 160 and race.moves.size == 150
  last = race.moves[149]
  expect beach.lineup.spot_of(last.flavor) == last.to
}

test "on any beach, a loop is announced as soon as there is one, and then it repeats" (
  rule: Rule,
  people: [(Near, Near)],
  carts: [(Flavor, Near, Near)],
) {
  set_time_limit(2m)
  var beach = Beach { crowd: crowd_from(people), lineup: lineup_from(carts), rule }
  var race = Race(beach.lineup)

  // At the start, it's as if the last cart had just moved.
  var visited: List<(Lineup, Flavor)> = [
    (beach.lineup, beach.lineup.carts[beach.lineup.carts.size - 1].flavor),
  ]
  while race.pattern == :open and race.move_count < 60 {
    move = race.advance(edit beach, :steps) else break
    earlier = visited.find((beach.lineup, move.flavor))
    expect race.pattern == if earlier is some(at) { :looping(visited.size - at) } else { :open }
    visited.push((beach.lineup, move.flavor))
  }

  :looping(length) = race.pattern else return
  lap = race.moves.last_items(length).list()
  for move in lap { expect race.advance(edit beach, :steps) == move }
}

test "five leaping carts in a runoff have a loop of 123 moves, which is announced at move 266" {
  set_time_limit(5m)
  var beach = Beach { ..Scene.scatter.beach(), rule: :runoff }
  var race = Race(beach.lineup)
  for _ in 0..266 {
    expect race.pattern == :open
    race.advance(edit beach, :leaps)
  }

  expect race.move_count == 266 and race.pattern == :looping(123)
}

// A search of random beaches found this one, with 22 sunbathers and six carts in a runoff.
const long_way_round = "021q010600gb01gc02eb03fm04ap05fpg55jltidhn124e9qf7hqra4lrg4fg39fi85c2ib5shai2q8qm25qbr2tfdb81e88me8ihv3gpkfogjc5miat53gn"

test "a loop of hundreds of moves is announced the first time that it comes round" {
  set_time_limit(5m)
  var beach = code.parse(long_way_round) else panic("that's no beach")
  var race = Race(beach.lineup)
  var visited: List<(Lineup, Flavor)> = [(beach.lineup, Flavor.toffee)]
  while race.pattern == :open {
    move = race.advance(edit beach, :steps) else break
    earlier = visited.find((beach.lineup, move.flavor))
    expect race.pattern == if earlier is some(at) { :looping(visited.size - at) } else { :open }
    visited.push((beach.lineup, move.flavor))
  }

  expect race.pattern == :looping(726)
}

// The positions are made up, so that a loop can have just the length that's wanted.
test "a loop of up to 1,000 moves is announced at once, and a longer one never is" {
  set_time_limit(2m)
  (lead_in, length) = (each(0, 500), each(2, 101, 301, 999, 1000, 1001))
  lineups = List.filled_by(lead_in + length, i => {
    lineup_of([cart(:cherry, i % 40, 0), cart(:mint, i / 40, 1)])
  })

  outcome = Outcome { place: 1, score: 0 }
  move = Move {
    flavor: :cherry,
    from: spot(0, 0),
    to: spot(1, 0),
    rule: :single,
    before: outcome,
    after: outcome,
  }

  var race = Race(lineups[0]), at = 0
  for count in 1..=lead_in + length + 10 {
    race.remember(lineups[at])
    at = if at + 1 < lineups.size { at + 1 } else { lead_in }
    race.record(move, lineups[at])
    is_due = count >= lead_in + length and length <= 1000
    expect race.pattern == if is_due { :looping(length) } else { :open }
  }
}
