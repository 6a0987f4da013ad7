// A button that closes a dialog does only what it says, even when it's clicked twice.
import test_tabs { BrowserTab, css, wait }
import ../views/comparing { compare, is_comparing }
import ../views/driving { Device, click, count, let_go, open_on, opening_count }

with test_tabs

const restart = "Start this scene over"

// A place is in pixels from the window's corner.
fn middle_of(tab: BrowserTab, target: Str) -> (F64, F64) {
  box = tab.bounding_box(target)
  (box.x + box.width / 2.0, box.y + box.height / 2.0)
}

fn press_at(tab: BrowserTab, device: Device, place: (F64, F64)) {
  front = css(if tab.count(css("dialog[open]")) > 0 { "dialog[open]" } else { "html" })
  box = tab.bounding_box(front)
  if device.has_touch {
    return tab.finger_down(front, place.0 - box.x, place.1 - box.y)
  }

  tab.point_at(front, place.0 - box.x, place.1 - box.y)
  tab.pointer_down()
}

// Clicks or taps whatever is at a place.
fn strike(tab: BrowserTab, device: Device, place: (F64, F64)) {
  press_at(tab, device, place)
  let_go(tab, device)
}

fn strike_twice(tab: BrowserTab, device: Device, place: (F64, F64), gap: Duration) {
  strike(tab, device, place)
  wait(gap)
  strike(tab, device, place)
}

test "a double click on Keep my crowd erases nobody, and one on Start over moves no cart" {
  set_time_limit(2m)
  (tab, gap) = (open_on(:laptop, "/"), each(50ms, 300ms))
  tab.click("Erase")
  click(tab, 8, 13)
  expect tab.is_visible("180 ballots")
  tab.click(restart)
  place = middle_of(tab, "Keep my crowd")
  strike_twice(tab, :laptop, place, gap)
  expect tab.is_visible("180 ballots")
  wait(1s)
  strike(tab, :laptop, place)
  expect tab.is_visible("177 ballots")

  for control in ["Pick up Blueberry", restart] { tab.click(control) }
  strike_twice(tab, :laptop, middle_of(tab, "Start over"), gap)
  expect tab.is_visible("189 ballots") and count(tab) == opening_count and tab.is_disabled(restart)
}

test "on a phone, a double tap on a comparison's Close moves no cart" {
  set_time_limit(2m)
  tab = open_on(:large_phone, "/")
  tab.tap("Scatter or huddle")
  compare(tab)
  strike_twice(tab, :large_phone, middle_of(tab, "Close"), 100ms)
  expect not is_comparing(tab) and count(tab)[0] == "Blueberry 64 votes"
  expect tab.is_disabled("Undo") and tab.is_disabled(restart)
}
