// What a comparison shows, and that opening and closing one changes nothing.
import test_tabs { css, open_tab, wait }
import ../rules/code
import ../rules/scenes { Scene }
import ./driving {
  Device, all_saves, click_in_dialog, compare, count, findings, headline, in_heat, is_comparing,
  open_on, open_scene, opening_count, point, press, scatter_findings, snapshot, summary,
}

with test_tabs

test "a single vote and a runoff scatter the carts equally far, and points huddle them" {
  set_time_limit(2m)
  tab = open_scene(:scatter)
  compare(tab)
  expect tab.texts(css(".heat h3")) == ["Single vote", "Runoff", "Points for rankings"]
  expect findings(tab) == scatter_findings
  expect summary(tab) == [
    "The carts start 3.1 spots from the middle, and take small steps.",
    "Nearest the middle: Points for rankings. Farthest: Single vote and Runoff, tied.",
  ]
}

test "in the middle of a race, a comparison is from its start, and the race then goes on" {
  set_time_limit(2m)
  tab = open_scene(:three_winners)
  for _ in 0..3 { tab.click("One move") }
  compare(tab)
  expect summary(tab) == [
    "The carts start 9.0 spots from the middle, and take small steps.",
    "Nearest the middle: Points for rankings. Farthest: Single vote.",
  ]

  expect findings(tab) == [
    "7.6 spots from the middle | A loop of 85 moves, found at move 170. | Wins in the loop's 85 positions: | Mint 36 | Blueberry 30 | Cherry 19",
    "1.4 spots from the middle | A loop of 9 moves, found at move 59. | Wins in the loop's 9 positions: | Blueberry 3 | Cherry 3 | Mint 3",
    "1.3 spots from the middle | A loop of 9 moves, found at move 29. | Wins in the loop's 9 positions: | Blueberry 5 | Mint 3 | Cherry 1",
  ]

  tab.press("escape")
  expect not is_comparing(tab) and tab.is_focused("Compare races")
  tab.click("One move")
  expect headline(tab) == "Move 4: Cherry stays 2nd, and goes from 66 to 70 votes."
}

test "each comparison takes the steps and the carts as they are by then" {
  set_time_limit(2m)
  tab = open_scene(:three_winners)
  tab.click("Leaps")
  compare(tab)
  expect summary(tab)[0] == "The carts start 9.0 spots from the middle, and take leaps."
  leaping = findings(tab)
  expect leaping[0]
    == "3.4 spots from the middle | A loop of 9 moves, found at move 28. | Wins in the loop's 9 positions: | Blueberry 4 | Cherry 3 | Mint 2"
  expect leaping[1].starts_with("1.4 spots from the middle | A loop of 9 moves, found at move 16.")
  expect leaping[2].starts_with("1.3 spots from the middle | A loop of 9 moves, found at move 14.")

  click_in_dialog(tab, "Close")
  tab.click("Small steps")
  press(tab, 31, 14)
  point(tab, 30, 14)
  tab.pointer_up()
  compare(tab)
  expect summary(tab)[0] == "The carts start 8.6 spots from the middle, and take small steps."
  expect findings(tab)[1].contains("A loop of 9 moves, found at move 70.")
  expect findings(tab)[2].contains("A loop of 9 moves, found at move 31.")
}

test "each race shows its progress, and its result as soon as it has one" {
  set_time_limit(2m)
  tab = open_scene(:scatter)
  tab.press("v")
  wait(200ms)
  expect findings(tab)[2] == scatter_findings[2]
  expect summary(tab)[1] == "1 of the 3 races worked out…"
  early = tab.texts(in_heat(:runoff, ".findings p"))
  wait(50ms)
  later = tab.texts(in_heat(:runoff, ".findings p"))
  expect early != later and later[0].starts_with("Working out move ")
  expect tab.count(css(".heat progress")) == 2
}

test "the work on a comparison that was closed never shows up in the next" {
  set_time_limit(2m)
  tab = open_scene(:scatter)
  tab.press("v")
  wait(each(0ms, 100ms))
  tab.press("escape")
  tab.click(Scene.middle.title)
  compare(tab)
  wait(2s)
  expect findings(tab)
    == List.filled(3, "0.5 spots from the middle | Settled after 24 moves. | Cherry wins")
}

test "an empty beach has nothing to compare" {
  tab = open_scene(:own)
  tab.press("v")
  expect tab.is_disabled("Compare races") and not is_comparing(tab)
}

test "a comparison closes if another tab or a link changes the beach, and not for another scene" {
  set_time_limit(2m)
  (tab, other) = (open_scene(:three_winners), open_tab("/"))
  if each(false, true) { compare(tab) } else { tab.press("v") }
  for control in ["The spoiler", "Runoff", "Three winners"] { other.click(control) }
  expect is_comparing(tab)
  other.click("Send Mint home")
  wait(1s)
  expect not is_comparing(tab) and count(tab) == ["Cherry 96 votes", "Blueberry 93 votes"]

  tab.press("v")
  expect is_comparing(tab)
  tab.visit("/#beach={code.write(Scene.spoiler.beach())}")
  wait(1s)
  expect not is_comparing(tab) and tab.is_visible("191 ballots")
}

test "a tab that opens and closes comparisons stays just like one that doesn't" {
  set_time_limit(5m)
  (tab, twin) = (open_scene(:three_winners), open_on(:laptop, "/", browser: "twin"))
  keys = ["n", "n", "3", "n", "b", "ctrl+z", "c", "ctrl+shift+z", "n", "r", "ctrl+z", "ctrl+z"]
  for at, key in keys {
    for each_tab in [tab, twin] { each_tab.press(key) }
    if at % 4 == 1 { compare(tab) } else { tab.press("v") }
    for shortcut in ["p", "2", "ctrl+z"] { tab.press(shortcut) }
    if at % 2 == 0 { tab.press("escape") } else { click_in_dialog(tab, "Close") }
    expect not is_comparing(tab) and snapshot(tab) == snapshot(twin)
    expect all_saves(tab) == all_saves(twin)
  }
}

test "comparing pauses a race, and puts back a cart that's being carried" {
  set_time_limit(2m)
  tab = open_scene(:three_winners)
  press(tab, 8, 13)
  point(tab, 39, 0)
  tab.press("v")
  tab.pointer_up()
  tab.press("escape")
  expect count(tab) == opening_count and tab.is_disabled("Undo")

  tab.click("Play")
  wait(1s)
  tab.press("v")
  paused = headline(tab)
  wait(2s)
  tab.press("escape")
  wait(2s)
  expect headline(tab) == paused and paused.starts_with("Move ") and tab.is_visible("Play")
}

test "the races are side by side on a laptop, and one under another on a phone" {
  set_time_limit(2m)
  device = each(Device.laptop, Device.phone)
  tab = open_on(device, "/")
  compare(tab)
  [first, second, third] = tab.bounding_boxes(css(".heat canvas")) else panic("there aren't three")
  expect first.width >= 280.0 and third.x + third.width <= F64(device.width)
  expect not tab.overflows_horizontally(css(".comparison"))
  if device == :laptop {
    expect first.y == second.y and second.y == third.y and first.x < second.x < third.x
  } else {
    expect first.x == second.x and second.x == third.x and first.y < second.y < third.y
  }
}

test "the help and the story of the scattering carts tell of comparing" {
  tab = open_scene(:scatter)
  expect tab.has_text(css(".story"), "Compare races")
  tab.click("How it works")
  expect tab.texts(css(".help h3")).has("Compare races")
  expect tab.has_text(css(".help dl"), "Compare races")
}
