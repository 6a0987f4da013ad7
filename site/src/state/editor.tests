// Starting over takes away painting and erasing only when someone has agreed to it.
import test_tabs { BrowserTab, css, open_tab }
import ../views/driving { click, count, headline, opening_count }

with test_tabs

const restart = "Start this scene over"
const agree = "Start over"
const decline = "Keep my crowd"

fn is_asking(tab: BrowserTab) -> Bool { tab.count(css("dialog[open]")) > 0 }

fn open_scene(scene: Scene) -> BrowserTab {
  tab = open_tab("/")
  tab.set_frame_rate(5)
  tab.click(scene.title)
  tab
}

test "a painted beach isn't started over without a question, and Escape keeps it" {
  set_time_limit(2m)
  tab = open_scene(:own)
  for column in [3, 14, 16] { click(tab, column, 5) }
  tab.click("One move")
  (painted, move) = (count(tab), headline(tab))
  expect move.starts_with("Move 1:")

  tab.click(restart)
  expect count(tab) == painted and is_asking(tab) and tab.is_focused(decline)
  expect tab.has_text(css("dialog"), "painting and erasing in this scene will be lost")
  tab.press("escape")
  expect not is_asking(tab) and count(tab) == painted and headline(tab) == move
  expect tab.is_enabled("Rewind") and tab.is_enabled("Undo")
  tab.reload()
  expect count(tab) == painted
}

test "agreeing brings back those who were erased, and Undo takes that back" {
  set_time_limit(2m)
  tab = open_scene(:spoiler)
  tab.click("Erase")
  click(tab, 9, 13)
  erased = count(tab)
  tab.click(restart)
  expect is_asking(tab) and not tab.is_visible("191 ballots")
  tab.click(agree)
  expect not is_asking(tab) and tab.is_visible("191 ballots")
  tab.click("Undo")
  expect count(tab) == erased
}

test "there's no question if only the carts and the rule have changed" {
  set_time_limit(2m)
  tab = open_scene(:three_winners)
  for control in ["Send Mint home", "Runoff", restart] { tab.click(control) }
  expect not is_asking(tab) and count(tab) == opening_count and tab.is_checked("Single vote")
}
