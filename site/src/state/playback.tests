// Play, One move and Rewind, and the choice of steps or leaps.
import test_tabs { BrowserTab, css, open_tab, wait }
import ../views/driving { click, count, headline, open_on, opening_count, press }

with test_tabs

test "one move says what the cart gained, and the count agrees" {
  tab = open_on(:laptop, "/")
  tab.click("One move")

  // Blueberry's turn is first, but one step wins it nobody, so it's passed over.
  expect headline(tab) == "Move 1: Cherry stays 2nd, and goes from 66 to 69 votes."
  expect count(tab) == ["Blueberry 80 votes", "Cherry 69 votes", "Mint 40 votes"]
  expect tab.has_text(css(".caption"), "average 8.3 spots from the middle. They started at 9.0.")
}

test "the carts move until they're paused, and one Undo takes the whole race back" {
  set_time_limit(2m)
  tab = open_on(:laptop, "/")
  tab.click("Play")
  wait(2s)
  tab.click("Pause")
  paused = headline(tab)
  expect paused.starts_with("Move ") and not paused.starts_with("Move 1:")
  wait(2s)
  expect headline(tab) == paused
  tab.click("Undo")
  expect count(tab) == opening_count and tab.is_disabled("Undo") and tab.is_disabled("Rewind")
}

test "a race carries on under a new rule, and rewinding keeps that rule" {
  set_time_limit(2m)
  tab = open_on(:laptop, "/")
  tab.click("Play")
  wait(1s)
  tab.click("Points for rankings")
  expect tab.is_visible("Pause")
  wait(1s)
  tab.click("Rewind")
  wait(1s)
  expect count(tab) == ["Mint 232 points", "Blueberry 173 points", "Cherry 162 points"]
  expect tab.is_visible("Play")
}

test "no cart moves while one is being carried" {
  set_time_limit(2m)
  tab = open_on(:laptop, "/")
  tab.click("Play")
  tab.click("Pick up Cherry")
  press(tab, 39, 24)
  carried = count(tab)
  expect tab.is_visible("Play")
  wait(2s)
  tab.pointer_up()
  wait(1s)
  expect count(tab) == carried and tab.is_visible("Play") and tab.is_disabled("Rewind")
}

fn is_loop_announced(tab: BrowserTab) -> Bool { headline(tab).contains("loop") }

fn open_in_a_loop() -> BrowserTab {
  tab = open_on(:laptop, "/")
  for control in ["Scatter or huddle", "Points for rankings"] { tab.click(control) }
  for _ in 0..20 { tab.click("One move") }
  expect headline(tab) == "Move 20: the carts are going round a loop of 6 moves."
  tab
}

test "a loop that was found under points isn't announced under a single vote" {
  set_time_limit(2m)
  tab = open_in_a_loop()
  tab.click("Single vote")
  expect not is_loop_announced(tab)
  tab.click("One move")
  expect headline(tab) == "Move 21: Orange climbs from 2nd to 1st."
}

test "a loop stays announced just as long as the beach, the rule and the steps are the same" {
  set_time_limit(2m)
  (control, is_elsewhere) =
    each(("Runoff", false), ("Leaps", false), ("Undo", false), ("Runoff", true))
  tab = open_in_a_loop()
  for same in ["Points for rankings", "Small steps", "One move"] { tab.click(same) }
  expect headline(tab) == "Move 21: the carts are going round a loop of 6 moves."
  (if is_elsewhere { open_tab("/") } else { tab }).click(control)
  expect not is_loop_announced(tab)

  // One move can't be a loop, so this would be from positions that should have been forgotten.
  tab.click("One move")
  expect not is_loop_announced(tab)
}

fn is_leaping(tab: BrowserTab) -> Bool { tab.attribute("Leaps", "aria-pressed") == "true" }

test "after Rewind, the same start is played with leaps again" {
  set_time_limit(2m)
  tab = open_on(:laptop, "/")
  tab.click("Leaps")
  for _ in 0..2 {
    tab.click("One move")
    expect headline(tab) == "Move 1: Blueberry stays 1st, and goes from 80 to 103 votes."
    tab.click("Rewind")
    expect is_leaping(tab) and count(tab) == opening_count
  }
}

test "leaps last through everything but opening another scene or starting this one over" {
  set_time_limit(2m)
  (tab, other) = (open_on(:laptop, "/"), open_tab("/"))
  tab.click("Leaps")
  for control in [
    "Play", "Pause", "Runoff", "Rewind", "Undo", "Redo", "Add a cart", "Send Mint home",
    "Three winners",
  ] {
    tab.click(control)
    expect is_leaping(tab)
  }

  for tool in ["Move carts", "Paint", "Erase"] {
    tab.click(tool)
    click(tab, 3, 3)
    expect is_leaping(tab)
  }

  other.click("Single vote")
  expect tab.is_checked("Single vote") and is_leaping(tab)
  tab.click("The spoiler")
  expect not is_leaping(tab)
}
