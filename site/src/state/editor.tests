// Starting over takes away painting and erasing only when someone has agreed to it.
import random { Rng }
import test_tabs { BrowserTab, css, open_tab, wait }
import ../rules/code
import ../views/driving {
  click, click_in_dialog, count, headline, open_on, open_scene, opening_count, press, restart,
  saved_scene, snapshot,
}

with test_tabs

const agree = "Start over"
const decline = "Keep my crowd"

fn is_asking(tab: BrowserTab) -> Bool { tab.count(css("dialog[open]")) > 0 }

test "a painted beach isn't started over without a question, and Escape keeps it" {
  set_time_limit(2m)
  tab = open_scene(:own)
  for column in [3, 14, 16] { click(tab, column, 5) }
  tab.click("One move")
  (painted, move) = (count(tab), headline(tab))
  expect move.starts_with("Move 1:")

  tab.click(restart)
  expect count(tab) == painted and is_asking(tab) and tab.is_focused(decline)
  expect tab.has_text(css("dialog"), "painting and erasing in this scene will be lost")
  tab.press("escape")
  expect not is_asking(tab) and count(tab) == painted and headline(tab) == move
  expect tab.is_enabled("Rewind") and tab.is_enabled("Undo")
  tab.reload()
  expect count(tab) == painted
}

test "agreeing brings back those who were erased, and Undo takes that back" {
  set_time_limit(2m)
  tab = open_scene(:spoiler)
  tab.click("Erase")
  click(tab, 9, 13)
  erased = count(tab)
  tab.click(restart)
  expect is_asking(tab) and not tab.is_visible("191 ballots")
  click_in_dialog(tab, agree)
  expect not is_asking(tab) and tab.is_visible("191 ballots")
  tab.click("Undo")
  expect count(tab) == erased
}

test "there's no question if only the carts and the rule have changed" {
  set_time_limit(2m)
  tab = open_scene(:three_winners)
  for control in ["Send Mint home", "Runoff", restart] { tab.click(control) }
  expect not is_asking(tab) and count(tab) == opening_count and tab.is_checked("Single vote")
}

// The shared scene's link has the spoiler's beach in it.
const link = code.write(Scene.spoiler.beach())

fn saved(tab: BrowserTab, scene: Scene, first: Beach) -> Beach {
  saved_scene(tab, if scene == :shared { "shared.{link}" } else { "{scene.name}" }) else first
}

// The brush goes where there's room for towels, and the eraser where there's a crowd.
fn fiddle(tab: BrowserTab, edit dice: Rng, uses_brush: Bool) {
  if uses_brush {
    (key, row) = if dice.below(2) == 0 or tab.is_visible("0 ballots") {
      ("b", 2)
    } else {
      ("e", 13)
    }

    tab.press(key)
    click(tab, 6 + dice.below(5), row)
  }

  if dice.below(2) == 0 { tab.click("Leaps") }
  for _ in 0..2 { tab.press(["n", "n", "2", "3"][dice.below(4)]) }
  if dice.below(3) == 0 {
    for control in ["Add a cart", "Undo"] { tab.click(control) }
  }
}

test "after any changes to any scene, starting over asks just if the crowd would change" {
  set_time_limit(5m)
  place = each(Scene.own, Scene.three_winners, Scene.shared)
  first = if place == :shared { Scene.spoiler.beach() } else { place.beach() }
  tab = open_on(:laptop, "/#beach={link}")
  tab.click(place.title)
  var dice = random.new(Int(place)), asked = 0, unasked = 0
  for round in 0..6 {
    fiddle(tab, edit dice, round % 3 != 0)
    (before, shown) = (saved(tab, place, first), snapshot(tab))
    if before == first { continue }
    tab.click(restart)
    expect is_asking(tab) == (before.crowd != first.crowd)
    if is_asking(tab) {
      // Enter gives the answer that has the focus.
      if asked % 3 == 0 {
        click_in_dialog(tab, decline)
      } else {
        tab.press(["escape", "enter"][asked % 2])
      }

      expect not is_asking(tab)
      expect saved(tab, place, first) == before and snapshot(tab) == shown
      tab.click(restart)
      click_in_dialog(tab, agree)
      asked += 1
    } else {
      unasked += 1
    }

    expect saved(tab, place, first) == first and tab.is_disabled("Rewind")
    expect tab.attribute("Small steps", "aria-pressed") == "true"
    tab.click("Undo")
    expect saved(tab, place, first) == before
    tab.click("Redo")
  }

  expect asked >= 3 and unasked > 0
}

test "the question pauses a race, and shortcuts wait for the answer" {
  set_time_limit(2m)
  tab = open_scene(:chase)
  tab.click("Erase")
  click(tab, 6, 12)
  tab.click("Play")
  wait(1s)
  tab.click(restart)
  asked_at = count(tab) + [headline(tab)]

  // A click on the words takes the focus off the buttons.
  if each(false, true) { tab.click(css("dialog h2")) }
  for key in ["p", "n", "r", "2", "ctrl+z"] { tab.press(key) }
  wait(2s)
  tab.click(decline)
  wait(2s)
  expect count(tab) + [headline(tab)] == asked_at
  expect tab.is_visible("Play") and tab.is_enabled("Rewind")
}

test "a stroke that's under way is thrown away by the question, and paints no more" {
  set_time_limit(2m)
  tab = open_scene(:own)
  click(tab, 5, 5)
  painted = count(tab)
  press(tab, 30, 20)
  tab.press_in(restart, "enter")
  wait(200ms)
  tab.pointer_up()
  tab.press("escape")
  expect count(tab) == painted
}

test "a question is withdrawn if a link or another tab brings painting that it wasn't about" {
  set_time_limit(2m)
  tab = open_on(:laptop, "/#beach={link}")
  for scene in [Scene.shared, Scene.own] {
    tab.click(scene.title)
    tab.click("Paint")
    click(tab, 3, 3)
  }

  (other, is_by_link) = (open_tab("/"), each(false, true))
  tab.click(restart)
  expect is_asking(tab)
  if is_by_link {
    other.click(Scene.shared.title)
    tab.visit("/#beach={link}")
  } else {
    other.click("Paint")
    click(other, 30, 20)
  }

  expect not is_asking(tab) and count(tab) == count(other)
  tab.click(restart)
  expect is_asking(tab)
}
