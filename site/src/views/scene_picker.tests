import test_tabs { BrowserTab, css, open_blank_tab, open_tab, role, wait }
import ./driving { click, count, headline, open_on, open_scene, opening_count, restart }

with test_tabs

test "the spoiler's story comes true, and each scene is kept as it was left" {
  set_time_limit(2m)
  tab = open_tab("/")
  tab.click("The spoiler")
  expect count(tab) == ["Blueberry 80 votes", "Cherry 64 votes", "Orange 47 votes"]
  expect tab.is_disabled(restart)
  tab.click("Send Orange home")
  two_carts: List<Text> = ["Cherry 111 votes", "Blueberry 80 votes"]
  expect count(tab) == two_carts

  tab.click("Three winners")
  expect count(tab) == opening_count and tab.is_disabled("Undo")
  tab.click("The spoiler")
  tab.reload()
  expect count(tab) == two_carts

  tab.click(restart)
  expect count(tab).size == 3
  tab.click("Undo")
  tab.reload()
  expect count(tab) == two_carts
}

test "two carts settle, and playing stops by itself" {
  set_time_limit(2m)
  tab = open_scene(:middle)
  tab.click("Play")
  wait(15s)
  expect headline(tab) == "Settled after 24 moves. No cart can do better with a small step."
  expect tab.is_visible("Play")

  // They've only been found to be stuck for small steps, so the page mustn't say so of leaps.
  tab.click("Leaps")
  expect headline(tab).starts_with("Move 24:")
  tab.click("One move")
  expect headline(tab) == "Settled after 24 moves. No cart can do better anywhere."
}

test "the chase goes around the sand, even after leaps were tried in another scene" {
  set_time_limit(2m)
  tab = open_on(:laptop, "/")
  tab.click("Leaps")
  tab.click("The endless chase")
  for _ in 0..18 { tab.press("n") }
  expect tab.texts(css(".caption small"))
    == ["The carts average 8.0 spots from the middle. They started at 9.0."]
}

fn after_three_moves(tab: BrowserTab) -> List<Text> {
  tab.set_frame_rate(5)
  for _ in 0..3 { tab.press("n") }
  count(tab) + tab.texts(css(".caption"))
}

test "a scene that's opened or started over plays as on a first visit, whatever was set before" {
  set_time_limit(5m)
  (scene, is_started_over) =
    each((Scene.spoiler, false), (Scene.middle, true), (Scene.scatter, false), (Scene.chase, true))
  (fresh, used) = (open_tab("/", browser: "fresh"), open_tab("/"))
  fresh.click(scene.title)
  if is_started_over { used.click(scene.title) }
  for control in ["Leaps", "Points for rankings", "Add a cart", "One move", "Erase"] {
    used.click(control)
  }

  used.click(if is_started_over { restart } else { scene.title })
  expect after_three_moves(used) == after_three_moves(fresh)
}

test "leaving a scene stops its race, and an empty beach starts with the brush in hand" {
  tab = open_on(:laptop, "/")
  tab.click("Play")
  tab.click("Your beach")
  expect tab.is_disabled("Play") and tab.is_disabled("Rewind")
  click(tab, 10, 5)
  expect tab.is_enabled("Play") and not tab.is_visible("0 ballots")
}

test "a link shows a friend the same beach, and leaves their own alone" {
  set_time_limit(2m)
  tab = open_tab("/")
  click(tab, 14, 8)
  tab.click("Runoff")
  tab.click("Copy a link")
  (_, fragment) = (tab.copied() else "").cut('#')

  friend = open_tab("/#{fragment else ""}", browser: "friend")
  expect count(friend) == count(tab) and friend.is_checked("Runoff")
  friend.click("Send Mint home")
  friend.reload()
  expect count(friend).size == 2
  friend.click("Three winners")
  expect count(friend) == opening_count and friend.is_visible("Shared with you")
}

test "a damaged link or save gives the first scene" {
  tab = open_blank_tab()
  tab.store(:local, "beach.three_winners", "0100")
  tab.store(:local, "scene", "nowhere")
  tab.visit("/#beach=zzz")
  expect count(tab) == opening_count
  expect tab.has_text(css(".toasts"), "That link is damaged")
  expect tab.count(role(:tab)) == 6
}

test "a link that has lost its end is called damaged, and doesn't elect someone else" {
  set_time_limit(2m)
  tab = open_tab("/")
  tab.click("Runoff")
  tab.click("Copy a link")
  (_, fragment) = (tab.copied() else "").cut('#')
  whole = fragment else panic("the link has no beach")

  friend = open_tab("/#{whole[..whole.size - 40]}", browser: "friend")
  expect count(friend) == opening_count
  expect friend.has_text(css(".toasts"), "That link is damaged")
}

test "a browser that can't save says so once" {
  tab = open_tab("/")
  tab.set_storage_full(true)
  tab.click("Runoff")
  tab.click("Single vote")
  expect tab.count(css(".toast"), showing: "can't save") == 1
}
