import test_tabs { css, open_tab }

with test_tabs

test "the count follows the rule" {
  tab = open_tab("/")
  expect tab.texts(css(".count li")) == ["Blueberry 80 votes", "Cherry 66 votes", "Mint 43 votes"]
  expect tab.is_visible("189 ballots")
  expect tab.is_visible("Mint would beat every rival one on one, yet it loses.")

  tab.click("Runoff")
  expect tab.texts(css(".count li")) == [
    "Cherry 96 votes in the final, from 66",
    "Blueberry 93 votes in the final, from 80",
    "Mint 43 votes out in round one",
  ]

  tab.click("Points for rankings")
  expect tab.texts(css(".count li"))
    == ["Mint 232 points", "Blueberry 173 points", "Cherry 162 points"]
  expect tab.is_visible("Mint would beat every rival one on one, too.")
  expect tab.texts(css(".verdict")) == ["Blueberry wins", "Cherry wins", "Mint wins"]
}
