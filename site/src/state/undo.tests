// The limits of Undo.
import test_tabs { css }
import ../rules/helpers { spot }
import ../views/driving { ballots, canvas, click, count, open_on, opening_count, saved_scene }

with test_tabs

test "Undo goes back 200 steps, and each arrow key is one" {
  set_time_limit(5m)
  (presses, left) = each((199, 189), (200, 180))
  tab = open_on(:laptop, "/")
  tab.click("Erase")
  click(tab, 8, 13)
  expect ballots(tab) == 180
  tab.click("Pick up Mint")
  tab.focus(css(canvas))
  for at in 0..presses { tab.press(["up", "down"][at % 2]) }
  for _ in 0..199 { tab.press("ctrl+z") }
  tab.click("Undo")
  expect ballots(tab) == left and tab.is_disabled("Undo")
}

test "undoing a change of rule in mid-race forgets the race, and the next Undo is to its start" {
  set_time_limit(2m)
  tab = open_on(:laptop, "/")
  for _ in 0..10 { tab.click("One move") }
  for control in ["Runoff", "Undo"] { tab.click(control) }
  expect tab.is_checked("Single vote") and tab.is_disabled("Rewind")
  expect saved_scene(tab, "three_winners")?.lineup.spot_of(:blueberry) == spot(13, 11)
  expect count(tab)[0] == "Blueberry 101 votes"
  tab.click("Undo")
  expect count(tab) == opening_count and tab.is_disabled("Undo")
}
