import test_tabs { css, open_blank_tab, open_tab, role, wait }
import ./views/driving { canvas, count, headline, opening_count, pixel, point, press }

with test_tabs

test "the README's example runs as shown" {
  set_time_limit(2m)
  tab = open_tab("/")
  expect count(tab) == opening_count
  tab.click("Pick up Mint")
  expect headline(tab) == "Mint can't win from any spot."
  tab.click("Runoff")
  expect count(tab)[0].starts_with("Cherry 96 votes in the final")
  expect count(tab)[1].starts_with("Blueberry 93 votes in the final")
  tab.click("Points for rankings")
  expect count(tab)[0] == "Mint 232 points"
  expect headline(tab) == "Mint would win from 398 of the 1,000 spots."
  press(tab, 22, 10)
  point(tab, 20, 14)
  tab.pointer_up()
  expect count(tab)[0].starts_with("Mint") and count(tab)[0] != "Mint 232 points"
}

test "Escape puts a carried cart back, and then hides its map" {
  set_time_limit(2m)
  tab = open_tab("/")
  press(tab, 8, 13)
  point(tab, 39, 0)
  expect count(tab) != opening_count
  tab.press("escape")
  point(tab, 39, 5)
  tab.pointer_up()
  expect count(tab) == opening_count and headline(tab).starts_with("Blueberry would win")
  tab.press("escape")
  expect headline(tab) == "Pick up a cart to see where it would win."
}

test "a command in the middle of a drag ends the drag" {
  set_time_limit(2m)
  tab = open_tab("/")
  press(tab, 8, 13)
  point(tab, 39, 0)
  tab.press(each("ctrl+z", "1", "c", "b", "r"))
  point(tab, 39, 5)
  tab.pointer_up()
  expect count(tab) == opening_count and tab.is_disabled("Undo")
}

// Hiding a tab takes the focus from its window.
test "when the window loses the focus, a carried cart goes back, each time" {
  set_time_limit(2m)
  tab = open_tab("/")
  for _ in 0..2 {
    press(tab, 8, 13)
    point(tab, 39, 0)
    expect count(tab) != opening_count
    tab.hide()
    tab.show()
    expect count(tab) == opening_count
    point(tab, 39, 5)
    tab.pointer_up()
    expect count(tab) == opening_count and tab.is_disabled("Undo")
  }
}

test "when the window loses the focus, a stroke is thrown away and the brush stops" {
  set_time_limit(2m)
  tab = open_tab("/")
  tab.click(each("Paint", "Erase"))
  press(tab, 3, 13)
  point(tab, 5, 18)
  expect count(tab) != opening_count
  tab.hide()
  tab.show()
  point(tab, 10, 18)
  wait(200ms)
  tab.pointer_up()
  expect count(tab) == opening_count and tab.is_disabled("Undo")
}

test "the help opens and closes, and shortcuts wait while it's open" {
  set_time_limit(2m)
  tab = open_tab("/")
  tab.click("How it works")
  tab.press("2")
  expect tab.has_text(role(:dialog), "first in the alphabet")
  tab.press("escape")
  expect tab.count(role(:dialog)) == 0 and count(tab) == opening_count
  tab.press("2")
  expect tab.is_checked("Runoff")
}

test "the page fits a phone, where a finger needn't be exact to pick up a cart" {
  set_time_limit(2m)
  tab = open_blank_tab()
  tab.add_touch_screen()
  tab.resize(360, 780)
  tab.visit("/")
  expect not tab.overflows_horizontally(css("html"))
    and not tab.overflows_horizontally(css(".stage"))

  (x, y) = pixel(tab, 32.7, 14.0)
  tab.finger_down(css(canvas), x, y)
  tab.finger_up()
  expect headline(tab).starts_with("Cherry") and count(tab) == opening_count

  // A ballot has to stay after the finger has gone, since the finger was covering it.
  tab.tap("Ask")
  tab.finger_down(css(canvas), x, y)
  tab.finger_up()
  expect headline(tab) == "1. Cherry, 2. Mint, 3. Blueberry"
}

test "random clicks and keys never break the page" {
  set_time_limit(5m)
  tab = open_tab("/")
  tab.set_frame_rate(4)
  tab.run_random_steps(40)
  expect count(tab).size >= 2
}

test "on a small laptop, the toolbar is one row and no tab is cut off" {
  tab = open_tab("/")
  tab.resize(1366, 650)
  expect tab.bounding_box("Play").y == tab.bounding_box("Paint").y
  expect not tab.overflows_horizontally(css(".scenes"))
}
