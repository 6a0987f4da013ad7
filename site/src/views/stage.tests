import test_tabs { BrowserTab, css, open_tab }
import ./driving {
  canvas, click, color, count, headline, is_close, opening_count, pixel, point, press,
}

with test_tabs

// In the first scene, Blueberry is at 8, 13, Mint is at 22, 10 and Cherry is at 31, 14.

test "picking up a cart shows its map, and a click alone doesn't move it" {
  tab = open_tab("/")
  expect headline(tab) == "Blueberry would win from 389 of the 1,000 spots."
  click(tab, 22, 9)
  expect headline(tab) == "Mint can't win from any spot."
  expect count(tab) == opening_count and tab.is_disabled("Undo")
  tab.click("Points for rankings")
  expect headline(tab) == "Mint would win from 398 of the 1,000 spots."
}

// This looks beside the spot's center, where a sprinkle doesn't reach.
fn is_bright_blue(tab: BrowserTab, column: Int, row: Int) -> Bool {
  is_close(color(tab, F64(column) + 0.3, F64(row)), 0x8f, 0xb6, 0xfb)
}

test "Blueberry wins when it's dropped on a tinted spot, and loses on any other" {
  set_time_limit(2m)
  tab = open_tab("/")
  tab.click(each("Single vote", "Runoff", "Points for rankings"))
  var bright = 0
  for (column, row) in [(0, 0), (5, 20), (14, 8), (15, 15), (22, 15), (20, 17), (28, 23), (38, 2)] {
    is_bright = is_bright_blue(tab, column, row)
    press(tab, 8, 13)
    point(tab, column, row)
    tab.pointer_up()
    expect count(tab)[0].starts_with("Blueberry") == is_bright
    if is_bright { bright += 1 }
    tab.click("Undo")
  }

  expect 0 < bright < 8
}

test "a sprinkle has the color of the cart that would win instead" {
  tab = open_tab("/")
  expect is_close(color(tab, 0.0, 0.0), 0x6d, 0xda, 0xb4)
  click(tab, 0, 0)
  expect count(tab)[0].starts_with("Mint")
}

test "the count follows a cart that's being carried, and the whole drag is one step to undo" {
  set_time_limit(2m)
  tab = open_tab("/")
  press(tab, 8, 13)
  point(tab, 3, 3)
  point(tab, 39, 0)
  carried = count(tab)
  expect carried != opening_count and tab.texts(css(".verdict"))[0] == "Mint wins"
  tab.pointer_up()
  expect count(tab) == carried
  tab.click("Undo")
  expect count(tab) == opening_count and tab.is_disabled("Undo")
  tab.click("Redo")
  expect count(tab) == carried
}

test "a cart that's dropped on a rival stays on the last free spot" {
  tab = open_tab("/")
  press(tab, 8, 13)
  point(tab, 21, 10)
  beside = count(tab)
  point(tab, 22, 10)
  tab.pointer_up()
  expect count(tab) == beside and beside != opening_count
}

test "a cart that's dragged off the sand stays on its edge" {
  set_time_limit(2m)
  tab = open_tab("/")
  press(tab, 8, 13)
  point(tab, 39, 24)
  in_corner = count(tab)
  point(tab, 20, 20)
  point(tab, 43, 26)
  tab.pointer_up()
  expect count(tab) == in_corner
}

test "a second finger is ignored, and an interrupted touch puts the cart back" {
  set_time_limit(2m)
  tab = open_tab("/")
  (from, to, mint) = (pixel(tab, 8.0, 13.0), pixel(tab, 39.0, 0.0), pixel(tab, 22.0, 10.0))
  tab.finger_down(css(canvas), from.0, from.1)
  tab.finger_move(css(canvas), to.0, to.1)
  carried = count(tab)
  tab.finger_down(css(canvas), mint.0, mint.1, finger: 2)
  tab.finger_move(css(canvas), from.0, from.1, finger: 2)
  tab.finger_up(finger: 2)
  expect count(tab) == carried and carried != opening_count
  tab.cancel_touch()
  expect count(tab) == opening_count and tab.is_disabled("Undo")
}

test "with the map put away, the sand is bare and a click on it moves nothing" {
  tab = open_tab("/")
  tab.click("Pick up Blueberry")
  expect is_close(color(tab, 0.0, 0.0), 0xf9, 0xeb, 0xc8)
  click(tab, 0, 0)
  expect count(tab) == opening_count
}
