// These read the canvas back, on beaches that are small enough to work out by hand.
import test_tabs { BrowserTab, css, open_tab, wait }
import ../rules/code
import ../rules/helpers { cart, group, lineup_of }
import ../rules/lineup { Flavor }
import ../views/driving {
  click, click_skip, color, compare, count, drag, headline, is_close, open_beach, point,
  saved_beach,
}

with test_tabs

// Three sunbathers are near Mint and one is near Cherry. Their average position is 10, 12.
fn open_small_beach() -> BrowserTab {
  crowd = group(1, 4, 4) + group(1, 4, 20) + group(1, 2, 12) + group(1, 30, 12)
  lineup = lineup_of([cart(:mint, 8, 6), cart(:cherry, 36, 20)])
  tab = open_beach(Beach { crowd, lineup, rule: :single }, :laptop)
  tab.resize(1920, 1200)
  tab.press("escape")
  tab
}

fn is_mint(tab: BrowserTab, column: F64, row: F64) -> Bool {
  is_close(color(tab, column, row), 0x0a, 0x9c, 0x78)
}

fn is_cherry(tab: BrowserTab, column: F64, row: F64) -> Bool {
  is_close(color(tab, column, row), 0xdc, 0x2f, 0x55)
}

fn is_sand(tab: BrowserTab, column: F64, row: F64) -> Bool {
  is_close(color(tab, column, row), 0xf9, 0xeb, 0xc8)
}

fn has_crown(tab: BrowserTab, column: F64, row: F64) -> Bool {
  is_close(color(tab, column, row - 1.58), 0xff, 0xd2, 0x1f)
}

test "towels have their favorite's color, the winner has the crown, and the cross is at the middle" {
  set_time_limit(2m)
  tab = open_small_beach()
  expect count(tab) == ["Mint 3 votes", "Cherry 1 vote"]
  expect is_mint(tab, 4.15, 20.0) and is_cherry(tab, 30.15, 12.0)
  expect has_crown(tab, 8.0, 6.0) and not has_crown(tab, 36.0, 20.0)
  expect is_close(color(tab, 10.0, 12.0), 0x33, 0x26, 0x1c)
  bars = tab.bounding_boxes(css(".bar div"))
  expect (bars[0].width / tab.bounding_boxes(css(".bar"))[0].width).is_near(0.75, 0.01)

  tab.click("Pick up Cherry")
  click(tab, 6, 15)
  expect is_cherry(tab, 4.15, 20.0) and is_mint(tab, 30.15, 12.0)
  expect count(tab) == ["Cherry 2 votes", "Mint 2 votes"]
  expect has_crown(tab, 6.0, 15.0) and not has_crown(tab, 8.0, 6.0)
}

test "a trail runs from where a cart was to where it is, until the race is rewound" {
  set_time_limit(2m)
  tab = open_small_beach()
  tab.click("Leaps")
  tab.click("One move")
  wait(1s)
  expect headline(tab) == "Move 1: Cherry climbs from 2nd to 1st."

  to = saved_beach(tab).lineup.carts[0].spot
  (column, row) = (F64(36 + to.column) / 2.0, F64(20 + to.row) / 2.0)

  // The newest line is nine parts Cherry to one part sand.
  expect is_close(color(tab, column, row), 223, 66, 96)
  expect has_crown(tab, F64(to.column), F64(to.row))
  tab.click("Rewind")
  expect is_sand(tab, column, row) and has_crown(tab, 8.0, 6.0)
}

test "a ballot's lines run from the sunbather to each cart" {
  tab = open_small_beach()
  tab.click("Ask")
  point(tab, 29, 11)
  expect headline(tab) == "1. Cherry, 2. Mint"
  expect is_cherry(tab, 31.5, 14.0) and is_mint(tab, 24.5, 10.5)
}

test "the fullest beach takes no more sunbathers, and can still be played" {
  set_time_limit(2m)
  crowd = List.filled_by(400, i => Point { x: 40 + i % 25 * 36, y: 20 + i / 25 * 30 })
  lineup = lineup_of(Flavor.all.map(flavor => cart(flavor, 5 + Int(flavor) * 5, 12)))
  tab = open_tab("/#beach={code.write(Beach { crowd, lineup, rule: :points })}")
  tab.click("Paint")
  click(tab, 20, 23)
  expect headline(tab).starts_with("The beach is full.") and tab.is_visible("400 ballots")
  tab.click("Leaps")
  tab.click("One move")
  expect headline(tab).starts_with("Move 1: Blueberry climbs")
}

// Cherry's first leap is from 36, 20 to 10, 14, and the newest line is nine parts Cherry.
test "trails last through a comparison, and a race that's skipped has the trails that Play leaves" {
  set_time_limit(2m)
  tab = open_small_beach()
  for control in ["Leaps", "One move"] { tab.click(control) }
  wait(1s)
  compare(tab)
  tab.press("escape")
  expect is_close(color(tab, 23.0, 17.0), 223, 66, 96)

  compare(tab)
  click_skip(tab, :single)
  (skipped_to, skipped) = (headline(tab), color(tab, 23.0, 17.0))
  expect not is_sand(tab, 23.0, 17.0)
  tab.click("Rewind")
  for _ in 0..60 {
    if headline(tab) != skipped_to { tab.press("n") }
  }

  wait(1s)
  expect headline(tab) == skipped_to and color(tab, 23.0, 17.0) == skipped
}

test "a cart that's gliding is picked up where it's drawn" {
  set_time_limit(2m)
  tab = open_small_beach()
  tab.set_frame_rate(10)
  for control in ["Leaps", "One move"] { tab.click(control) }
  wait(100ms)

  // Cherry has the crown for its leap from 36, 20 to 10, 14.
  way = List.filled_by(
    40,
    step => (34.0 - 0.5 * F64(step), 20.0 - (2.0 + 0.5 * F64(step)) * 6.0 / 26.0),
  )
  place = way.first_where(((column, row)) => has_crown(tab, column, row))
    else panic("Cherry isn't on its way")
  leapt = saved_beach(tab)
  drag(tab, :monitor, [place])
  expect headline(tab).starts_with("Cherry would win") and saved_beach(tab) == leapt
}
