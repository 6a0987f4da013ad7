import test_tabs { css, open_tab, wait }
import ./driving { ballots, canvas, click, count, headline, opening_count, pixel, point, press }

with test_tabs

test "painted sunbathers vote for the nearest cart, and a stroke is one step to undo" {
  set_time_limit(2m)
  tab = open_tab("/")
  tab.click("Paint")
  press(tab, 3, 2)
  point(tab, 9, 2)
  stroked = ballots(tab)
  wait(200ms)
  tab.pointer_up()
  painted = ballots(tab)
  expect 189 < stroked < painted
  expect count(tab) == ["Blueberry {80 + painted - 189} votes", "Cherry 66 votes", "Mint 43 votes"]

  point(tab, 20, 20)
  wait(200ms)
  expect ballots(tab) == painted
  tab.click("Undo")
  expect count(tab) == opening_count and tab.is_disabled("Undo")
}

test "a brush that's held still goes on painting after a second finger has come and gone" {
  set_time_limit(2m)
  tab = open_tab("/")
  tab.click("Your beach")
  (held, stray) = (pixel(tab, 5.0, 5.0), pixel(tab, 30.0, 20.0))
  tab.finger_down(css(canvas), held.0, held.1)
  tab.finger_down(css(canvas), stray.0, stray.1, finger: 2)
  tab.finger_up(finger: 2)
  before = ballots(tab)
  wait(200ms)
  tab.finger_up()
  expect ballots(tab) > before
  expect count(tab) == ["Blueberry {ballots(tab)} votes", "Cherry 0 votes", "Mint 0 votes"]
}

test "a quick sweep of the eraser leaves no gaps, and an empty beach has no winner" {
  set_time_limit(2m)
  tab = open_tab("/")
  tab.click("Erase")
  press(tab, 0, 0)
  for row in 0..=24 by 6 {
    for (column, down) in [(0, 0), (39, 0), (39, 3), (0, 3)] {
      point(tab, column, min(row + down, 24))
    }
  }

  tab.pointer_up()
  expect ballots(tab) == 0 and tab.is_visible("Nobody is here to vote.")
  expect tab.texts(css(".verdict")) == ["No votes yet", "No votes yet", "No votes yet"]
  expect tab.texts(css(".thumbnail")) == ["0 spots", "0 spots", "0 spots"]
}

test "asking a sunbather shows their ballot, and changes nothing" {
  set_time_limit(2m)
  tab = open_tab("/")
  tab.click("Ask")
  expect headline(tab) == "Point at a sunbather to see their ballot."
  click(tab, 38, 14)
  expect headline(tab) == "1. Cherry, 2. Mint, 3. Blueberry"
  point(tab, 17, 8)
  expect headline(tab) == "1. Mint, 2. Blueberry, 3. Cherry"
  expect tab.is_disabled("Undo")
}

test "picking up a cart from the count puts the brush down" {
  tab = open_tab("/")
  tab.click("Paint")
  tab.click("Pick up Cherry")
  click(tab, 2, 2)
  expect ballots(tab) == 189 and count(tab)[2].starts_with("Cherry")
}
