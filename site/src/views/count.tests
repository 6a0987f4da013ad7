import test_tabs { css, open_tab, wait }
import ./driving { count, headline, opening_count }

with test_tabs

test "the count follows the rule" {
  set_time_limit(2m)
  tab = open_tab("/")
  expect tab.texts(css(".count li")) == ["Blueberry 80 votes", "Cherry 66 votes", "Mint 43 votes"]
  expect tab.is_visible("189 ballots")
  expect tab.is_visible("Mint would beat every rival one on one, yet it loses.")

  tab.click("Runoff")
  expect tab.texts(css(".count li")) == [
    "Cherry 96 votes in the final, from 66 in the first round",
    "Blueberry 93 votes in the final, from 80 in the first round",
    "Mint 43 votes out in round one",
  ]

  tab.click("Points for rankings")
  expect tab.texts(css(".count li"))
    == ["Mint 232 points", "Blueberry 173 points", "Cherry 162 points"]
  expect tab.is_visible("Mint would beat every rival one on one, too.")

  // The most that a cart could score is two points from each of 189 ballots.
  full_width = tab.bounding_boxes(css(".bar"))[0].width
  wait(1s)
  expect (tab.bounding_boxes(css(".bar div"))[0].width / full_width).is_near(232.0 / 378.0, 0.01)
  expect tab.texts(css(".verdict")) == ["Blueberry wins", "Cherry wins", "Mint wins"]
}

test "there are from two carts to six, and a new one arrives picked up" {
  set_time_limit(2m)
  tab = open_tab("/")
  tab.click("Add a cart")
  expect headline(tab).starts_with("Orange")
  tab.click("Add a cart")
  tab.click("Add a cart")
  expect count(tab).size == 6 and tab.is_disabled("Add a cart")

  for name in ["Toffee", "Orange", "Plum"] { tab.click("Send {name} home") }
  expect count(tab) == opening_count and headline(tab).starts_with("Blueberry")

  tab.click("Send Mint home")
  expect count(tab) == ["Cherry 96 votes", "Blueberry 93 votes"]
  expect tab.is_disabled("Send Cherry home") and tab.is_disabled("Send Blueberry home")
}
