import ./by_hand { hand_count }
import ./helpers { cart, lineup_of, scattered_beach, spot }
import ./scenes { Scene }
import ./strategy { Stride }

fn report_on(beach: Beach, rule: Rule, stride: Stride = :steps, move_limit: Int = 1000) -> Report {
  var trial = Trial(Beach { ..beach, rule }, stride, move_limit: move_limit)
  while not trial.is_over() { trial.run(100) }
  Report.of(trial)
}

fn figures(report: Report) -> Text {
  how = match report.trial.race.pattern {
    :settled => "settled"
    :looping(length) => "loop of {length}"
    :open => "moving"
  }

  wins = report.wins.map(it => "{it.flavor.label} {it.positions}").join(", ")
  "{how} at {report.trial.race.move_count}, {report.distance}, {wins}"
}

fn all_three(beach: Beach) -> List<Text> { Rule.all.map(rule => figures(report_on(beach, rule))) }

test "loops are judged by a whole round, and level winners go by the alphabet" {
  set_time_limit(2m)
  expect all_three(Scene.three_winners.beach()) == [
    "loop of 85 at 170, 7.6, Mint 36, Blueberry 30, Cherry 19",
    "loop of 9 at 59, 1.4, Blueberry 3, Cherry 3, Mint 3",
    "loop of 9 at 29, 1.3, Blueberry 5, Mint 3, Cherry 1",
  ]
}

test "with six carts, one race loops, one is cut off and one settles" {
  set_time_limit(5m)
  five = Scene.scatter.beach()
  lineup = five.lineup.added(cart(:toffee, 20, 23)) else panic("there's no room for Toffee")
  found = all_three(Beach { ..five, lineup })
  expect found[0].starts_with("loop of 110 at 216, 7.7, ")
  expect found[1]
    == "moving at 1000, 7.5, Plum 57, Orange 16, Mint 11, Blueberry 10, Cherry 4, Toffee 2"
  expect found[2] == "settled at 26, 0.9, Cherry 1"
}

test "on any beach, the winners and the distance are those of a count and a ruler" (
  rule: Rule,
  seed: u16,
) {
  set_time_limit(2m)
  beach = scattered_beach(rule, seed)
  report = report_on(beach, rule, move_limit: 30)
  ending = report.trial.ending()
  names = ending.map(lineup => hand_count(rule, beach.crowd, lineup.carts)[0].1)
  by_hand = Set.of(names).keys().map(name => (-names.count(it => it == name), name)).sorted()
  expect report.wins.map(it => (-it.positions, "{it.flavor.name}")) == by_hand

  size = beach.crowd.size
  (x, y) = (beach.crowd.sum(it => Int(it.x)) / size, beach.crowd.sum(it => Int(it.y)) / size)
  carts = ending.flat_map(lineup => lineup.carts)
  total = carts.sum(it => F64(it.spot.column * 24 + 12 - x).hypot(F64(it.spot.row * 24 + 12 - y)))
  expect (total / F64(24 * carts.size) - F64(report.distance.units) / 10.0).abs() <= 0.050001
}

// `far` is 1.914 from the middle, so the average is 1.0505. With 1.9 it would be 1.0497.
test "a distance is averaged before it's rounded" {
  middle = Point { x: 252, y: 252 }
  near = lineup_of([cart(:mint, 9, 10), cart(:plum, 11, 10)])
  far = lineup_of([cart(:mint, 9, 10), cart(:plum, 12, 12)])
  expect spots_from(middle, [near]) == 1.0 and spots_from(middle, [far]) == 1.9
  expect spots_from(middle, List.filled(171, near) + List.filled(10, far)) == 1.1
}

test "rules that tie are nearest or farthest together" {
  expect Extremes.of([(:single, 8.6), (:runoff, 8.6), (:points, 0.9)])
    == Extremes { nearest: [:points], farthest: [:single, :runoff] }
  expect Extremes.of([(:single, 2.0), (:runoff, 10.0), (:points, 2.0)])
    == Extremes { nearest: [:single, :points], farthest: [:runoff] }
}
