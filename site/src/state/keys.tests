// Moving the carts and using the brush from the keyboard.
import test_tabs { css, open_tab, wait }
import ../views/driving { canvas, count, headline, open_on, opening_count, point, press }

with test_tabs

test "Enter moves no cart, and the eraser starts at the center of the sand" {
  set_time_limit(2m)
  tab = open_on(:laptop, "/")
  tab.press_in(css(canvas), "enter")
  expect count(tab) == opening_count and tab.is_disabled("Undo")
  for key in ["e", "enter"] { tab.press(key) }
  expect tab.is_visible("184 ballots")
  for key in ["right", "up", "enter"] { tab.press(key) }
  expect tab.is_visible("180 ballots")
  expect count(tab) == ["Blueberry 80 votes", "Cherry 66 votes", "Mint 34 votes"]
}

test "with Ask chosen, Enter asks whoever is nearest the center, and changes nothing" {
  set_time_limit(2m)
  tab = open_on(:laptop, "/")
  for key in ["a", "enter"] { tab.press_in(css(canvas), key) }
  expect headline(tab).starts_with("1. Mint") and tab.is_disabled("Undo")
}

test "Enter pauses a race, even if the eraser finds nobody" {
  set_time_limit(2m)
  tab = open_on(:laptop, "/")
  tab.press_in(css(canvas), "e")
  for _ in 0..12 { tab.press("down") }
  for key in ["p", "e"] { tab.press(key) }
  expect tab.is_visible("Pause")
  tab.press("enter")
  wait(1s)
  expect tab.is_visible("189 ballots") and tab.is_visible("Play") and tab.is_enabled("Rewind")
}

test "Enter neither adds to a pointer's stroke nor keeps it" {
  set_time_limit(2m)
  tab = open_on(:laptop, "/")
  tab.click("Erase")
  press(tab, 8, 13)
  for key in ["right", "right", "enter"] { tab.press_in(css(canvas), key) }
  expect tab.is_visible("180 ballots") and tab.is_disabled("Undo")
  tab.pointer_up()
  expect tab.is_visible("180 ballots") and tab.is_enabled("Undo")
}

test "an arrow key moves a cart one spot, and hops over a rival" {
  set_time_limit(2m)
  tab = open_tab("/")
  press(tab, 8, 13)
  point(tab, 23, 10)
  tab.pointer_up()
  past_mint = count(tab)

  press(tab, 23, 10)
  point(tab, 21, 11)
  tab.pointer_up()
  tab.press_in(css(canvas), "up")
  expect count(tab) != past_mint
  tab.press_in("Pick up Blueberry", "right")
  expect count(tab) == past_mint
}

test "a crowd can be painted and erased without a pointer" {
  set_time_limit(2m)
  tab = open_tab("/")
  tab.click("Your beach")
  tab.press_in(css(canvas), "left")
  tab.press("enter")
  expect not tab.is_visible("0 ballots")
  tab.press("e")
  tab.press("enter")
  expect tab.is_visible("0 ballots")
}
