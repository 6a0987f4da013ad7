// Steps and questions that the comparison's page tests share.
import test_tabs { BrowserTab, becomes_true, css }
import ../rules/election { Rule }
import ./driving { click_in_dialog }

pub fn is_comparing(tab: BrowserTab) -> Bool { tab.count(css(".comparison")) > 0 }

pub fn compare(tab: BrowserTab) {
  tab.click("Compare races")
  expect becomes_true(10s, () => tab.count(css(".summary strong")) == 1)
}

pub fn in_heat(rule: Rule, selector: Str) -> Text {
  css(".heat:nth-of-type({Int(rule) + 1}) {selector}")
}

pub fn watch_button(rule: Rule) -> Text { in_heat(rule, "button:first-child") }

pub fn skip_button(rule: Rule) -> Text { in_heat(rule, "button:last-child") }

pub fn click_watch(tab: BrowserTab, rule: Rule) { tab.click(watch_button(rule)) }

pub fn click_skip(tab: BrowserTab, rule: Rule) { click_in_dialog(tab, skip_button(rule)) }

pub fn summary(tab: BrowserTab) -> List<Text> { tab.texts(css(".summary p")) }

// What each race came to, with its lines run together.
pub fn findings(tab: BrowserTab) -> List<Text> {
  Rule.all.map(rule => tab.texts(in_heat(rule, ".findings :is(p, li)")).join(" | "))
}

pub const scatter_findings: List<Text> = [
  "8.6 spots from the middle | A loop of 10 moves, found at move 176. | Cherry wins",
  "8.6 spots from the middle | A loop of 20 moves, found at move 232. | Cherry wins",
  "0.9 spots from the middle | A loop of 6 moves, found at move 20. | Blueberry wins",
]
