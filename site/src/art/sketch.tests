// These read the comparison's pictures back.
import test_tabs { BrowserTab, TestColor }
import ../rules/election { Rule }
import ../rules/helpers { cart, group, lineup_of }
import ../rules/scenes { Scene }
import ../views/driving { compare, in_heat, is_close, open_beach }

with test_tabs

fn color(tab: BrowserTab, rule: Rule, column: F64, row: F64) -> TestColor {
  target = in_heat(rule, "canvas")
  scale = tab.bounding_box(target).width / 996.0
  tab.color_at(target, (30.0 + 24.0 * column) * scale, (70.0 + 24.0 * row) * scale)
}

// The villages' middle is 20, 10. Mint leaps in from the corner to 11, 11, and ends up going back
// and forth between 10, 6 and 11, 6. Cherry does the same two rows above, and is winning when they
// stop.
test "a picture has the crowd, the cross, a pale way there, a bold ending and where the carts stop" {
  set_time_limit(2m)
  crowd = group(1, 8, 4) + group(1, 32, 4) + group(1, 20, 22)
  lineup = lineup_of([cart(:cherry, 20, 10), cart(:mint, 0, 0)])
  tab = open_beach(Beach { crowd, lineup, rule: :single }, :phone)
  tab.click("Leaps")
  compare(tab)
  expect is_close(color(tab, :single, 32.0, 4.0), 0xcd, 0xb8, 0x8f)
  expect is_close(color(tab, :single, 20.0, 10.0), 0x33, 0x26, 0x1c)

  // This is two parts Mint to three parts sand.
  expect is_close(color(tab, :single, 5.0, 5.0), 153, 203, 168)
  for column in [10.0, 11.0] {
    expect is_close(color(tab, :single, column, 6.0), 0x0a, 0x9c, 0x78)
    expect is_close(color(tab, :single, column, 4.0), 0xdc, 0x2f, 0x55)
  }

  expect is_close(color(tab, :single, 11.0, -1.7), 0xff, 0xd2, 0x1f)
}

// Blueberry starts on 17, 11, which is 176 moves back under a single vote. Play keeps only 150.
test "each picture is of its own rule's race, with the whole of its trails" {
  set_time_limit(2m)
  tab = open_beach(Scene.scatter.beach(), :narrow_window)
  compare(tab)
  for rule in Rule.all {
    var trial = Trial(Beach { ..Scene.scatter.beach(), rule }, :steps)
    trial.run(1000)
    plum = trial.beach.lineup.spot_of(:plum) else panic("Plum has gone")
    expect is_close(color(tab, rule, F64(plum.column), F64(plum.row)), 0x94, 0x40, 0xc8)
  }

  start = color(tab, :single, 17.0, 11.0)
  expect start.b > start.r + 20
}
