// Watching a race from a comparison, or skipping to its end.
import test_tabs { BrowserTab, css, wait }
import ../rules/beach { Beach }
import ../rules/election { Rule }
import ../rules/helpers { spot }
import ../rules/scenes { Scene }
import ../views/driving {
  canvas, click_in_dialog, click_skip, click_watch, compare, count, findings, headline,
  is_comparing, open_on, open_scene, saved_scene, scatter_findings, skip_button, snapshot, summary,
}
import ../words

with test_tabs

fn saved(tab: BrowserTab, scene: Scene) -> Beach { saved_scene(tab, scene.name) else scene.beach() }

test "a race that was skipped can be compared again, played on, and taken back by one Undo" {
  set_time_limit(2m)
  tab = open_scene(:scatter)
  compare(tab)
  click_skip(tab, :points)
  wait(1s)
  expect not is_comparing(tab) and tab.is_visible("Play") and tab.is_checked("Points for rankings")
  expect headline(tab) == "Move 20: the carts are going round a loop of 6 moves."
  expect count(tab) == [
    "Blueberry 499 points",
    "Cherry 485 points",
    "Plum 484 points",
    "Mint 474 points",
    "Orange 468 points",
  ]

  compare(tab)
  expect findings(tab) == scatter_findings and summary(tab)[0].contains("start 3.1 spots")
  click_in_dialog(tab, "Close")
  tab.click("One move")
  expect headline(tab) == "Move 21: the carts are going round a loop of 6 moves."
  tab.click("Undo")
  expect count(tab) == [
    "Blueberry 64 votes", "Mint 58 votes", "Plum 47 votes", "Orange 40 votes", "Cherry 32 votes",
  ]
  expect tab.is_checked("Single vote") and tab.is_disabled("Undo")
}

test "a race that's still moving is skipped to move 1,000" {
  set_time_limit(5m)
  tab = open_scene(:scatter)
  tab.click("Add a cart")
  compare(tab)
  expect summary(tab)[0].contains("start 4.4 spots")
  expect findings(tab)[0]
    .starts_with("7.7 spots from the middle | A loop of 110 moves, found at move 216.")
  expect findings(tab)[1]
    == "7.5 spots from the middle | Still moving after 1,000 moves. | Wins in the last 100 positions: | Plum 57 | Orange 16 | Mint 11 | Blueberry 10 | Cherry 4 | Toffee 2"
  expect findings(tab)[2] == "0.9 spots from the middle | Settled after 26 moves. | Cherry wins"

  click_skip(tab, :runoff)
  expect saved(tab, :scatter).lineup.spot_of(:plum) == spot(20, 8)
  expect count(tab)[0].starts_with("Plum 150 votes in the final")
  expect count(tab)[1].starts_with("Cherry 91 votes in the final")
  expect headline(tab).starts_with("Move 1000: ")
}

test "a race that's watched plays from the start, and one Undo takes back its moves and its rule" {
  set_time_limit(2m)
  tab = open_scene(:spoiler)
  compare(tab)
  found = findings(tab)
  expect found[0] == "8.3 spots from the middle | Settled after 55 moves. | Cherry wins"
  expect found[1].starts_with("4.1 spots from the middle | A loop of 6 moves, found at move 37.")
  expect found[2].starts_with("3.3 spots from the middle | A loop of 6 moves, found at move 28.")

  click_watch(tab, :runoff)
  expect not is_comparing(tab) and tab.is_checked("Runoff")
  expect headline(tab) == "Move 1: Blueberry stays 2nd, and goes from 80 to 81 votes."
  wait(2s)
  tab.click("Pause")
  expect not headline(tab).starts_with("Move 1:")
  tab.click("Undo")
  expect count(tab) == ["Blueberry 80 votes", "Cherry 64 votes", "Orange 47 votes"]
  expect tab.is_checked("Single vote") and tab.is_disabled("Undo")
}

test "all three rules tie in the race to the middle, and from its end nobody moves" {
  set_time_limit(2m)
  (tab, rule) = (open_scene(:middle), each(Rule.single, Rule.runoff, Rule.points))
  compare(tab)
  expect summary(tab) == [
    "The carts start 19.7 spots from the middle, and take small steps.",
    "All three rules tie: they leave the carts equally far from the middle.",
  ]

  expect findings(tab)
    .all(it => it == "0.5 spots from the middle | Settled after 24 moves. | Cherry wins")
  click_skip(tab, rule)
  expect headline(tab) == "Settled after 24 moves. No cart can do better with a small step."
  tab.reload()
  compare(tab)
  expect summary(tab)[0].contains("start 0.5 spots")
  expect findings(tab)
    .all(it => it == "0.5 spots from the middle | Settled with no move. | Cherry wins")
}

test "a race can be watched before it's been worked out, and can't yet be skipped" {
  set_time_limit(2m)
  tab = open_scene(:spoiler)
  tab.press("v")
  expect tab.is_disabled(skip_button(:runoff))
  click_watch(tab, :runoff)
  expect headline(tab) == "Move 1: Blueberry stays 2nd, and goes from 80 to 81 votes."
  wait(1s)
  expect not is_comparing(tab) and tab.is_visible("Pause")
}

test "from the middle of another race, Undo goes back to just there, and Redo comes forward" {
  set_time_limit(2m)
  (is_watched, rule) = (each(false, true), each(Rule.single, Rule.points))
  tab = open_scene(:spoiler)
  for key in ["n", "n", "b"] { tab.press(key) }
  before = saved(tab, :spoiler)
  compare(tab)
  if is_watched { click_watch(tab, rule) } else { click_skip(tab, rule) }
  for _ in 0..3 { tab.press("n") }
  wait(600ms)
  after = saved(tab, :spoiler)
  expect after != before
  tab.click("Undo")
  expect saved(tab, :spoiler) == before and tab.is_disabled("Rewind")
  tab.click("Redo")
  expect saved(tab, :spoiler) == after
  for _ in 0..2 { tab.click("Undo") }
  expect saved(tab, :spoiler) == Scene.spoiler.beach() and tab.is_disabled("Undo")
}

test "Undo after a skip that moved nothing doesn't take back an earlier step" {
  set_time_limit(2m)
  tab = open_scene(:middle)
  for _ in 0..2 {
    compare(tab)
    click_skip(tab, :runoff)
  }

  settled = saved(tab, :middle)
  tab.click("Undo")
  expect saved(tab, :middle) == settled and settled.rule == :runoff
}

fn expect_alike(tab: BrowserTab, twin: BrowserTab) {
  expect snapshot(tab) == snapshot(twin)
  expect saved(tab, :three_winners) == saved(twin, :three_winners)
}

test "skipping leaves the page as playing every move does, and it goes on and rewinds the same" {
  set_time_limit(5m)
  (rule, stride, moves) = each((Rule.points, "Small steps", 29), (Rule.runoff, "Leaps", 16))
  (tab, twin) = (open_scene(:three_winners), open_on(:laptop, "/", browser: "twin"))
  for control in [stride, "One move", "Paint"] { tab.click(control) }
  compare(tab)
  click_skip(tab, rule)
  for control in [stride, words.rule_title(rule)] { twin.click(control) }
  for _ in 0..moves { twin.press("n") }
  for key in ["n", "1", "n", "c", "r"] {
    expect_alike(tab, twin)
    for each_tab in [tab, twin] { each_tab.press(key) }
  }

  expect_alike(tab, twin)
  expect saved(tab, :three_winners) == Scene.three_winners.beach()
}

test "on a phone, watching or skipping brings the beach back into view" {
  set_time_limit(2m)
  tab = open_on(:phone, "/")
  tab.resize(360, 560)
  compare(tab)
  expect tab.bounding_box(css(canvas)).y < -1.0
  if each(false, true) { click_watch(tab, :points) } else { click_skip(tab, :points) }
  wait(1s)
  expect tab.bounding_box(css(canvas)).y >= -1.0
}
