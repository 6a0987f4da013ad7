// Nothing that someone makes on a beach is lost, whatever they do next.
import test_tabs { open_tab }
import ../rules/helpers { cart, group, lineup_of }
import ../views/driving { count }

with test_tabs

// All the sunbathers on this link's beach vote for Cherry.
fn link_with(sunbathers: Size) -> Text {
  lineup = lineup_of([cart(:cherry, 5, 5), cart(:mint, 20, 12), cart(:plum, 35, 20)])
  "/#beach={code.write(Beach { crowd: group(sunbathers, 3, 3), lineup, rule: :single })}"
}

test "changes to a link's beach are still there when the link is opened again" {
  set_time_limit(2m)
  tab = open_tab(link_with(2))
  tab.click("Send Cherry home")
  tab.close()
  if each(false, true) { open_tab(link_with(3)).close() }
  expect count(open_tab(link_with(2))) == ["Mint 2 votes", "Plum 0 votes"]
}
