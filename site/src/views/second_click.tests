// A button that closes a dialog does only what it says, even when it's clicked twice.
import random
import test_tabs { BrowserTab, css, wait }
import ./driving {
  Device, Snapshot, canvas, click, compare, count, hold, is_comparing, let_go, open_on,
  opening_count, point, restart, skip_button, small_crowd, snapshot, watch_button,
}

with test_tabs

// A place is in pixels from the window's corner.
fn middle_of(tab: BrowserTab, target: Str) -> (F64, F64) {
  box = tab.bounding_box(target)
  (box.x + box.width / 2.0, box.y + box.height / 2.0)
}

fn press_at(tab: BrowserTab, device: Device, place: (F64, F64)) {
  front = css(if tab.count(css("dialog[open]")) > 0 { "dialog[open]" } else { "html" })
  box = tab.bounding_box(front)
  if device.has_touch {
    return tab.finger_down(front, place.0 - box.x, place.1 - box.y)
  }

  tab.point_at(front, place.0 - box.x, place.1 - box.y)
  tab.pointer_down()
}

// Clicks or taps whatever is at a place.
fn strike(tab: BrowserTab, device: Device, place: (F64, F64)) {
  press_at(tab, device, place)
  let_go(tab, device)
}

fn strike_twice(tab: BrowserTab, device: Device, place: (F64, F64), gap: Duration) {
  strike(tab, device, place)
  wait(gap)
  strike(tab, device, place)
}

test "a double click on Keep my crowd erases nobody, and one on Start over moves no cart" {
  set_time_limit(2m)
  (tab, gap) = (open_on(:laptop, "/"), each(50ms, 300ms))
  tab.click("Erase")
  click(tab, 8, 13)
  expect tab.is_visible("180 ballots")
  tab.click(restart)
  place = middle_of(tab, "Keep my crowd")
  strike_twice(tab, :laptop, place, gap)
  expect tab.is_visible("180 ballots")
  wait(1s)
  strike(tab, :laptop, place)
  expect tab.is_visible("177 ballots")

  for control in ["Pick up Blueberry", restart] { tab.click(control) }
  strike_twice(tab, :laptop, middle_of(tab, "Start over"), gap)
  expect tab.is_visible("189 ballots") and count(tab) == opening_count and tab.is_disabled(restart)
}

test "on a phone, a double tap on a comparison's Close moves no cart" {
  set_time_limit(2m)
  tab = open_on(:large_phone, "/")
  tab.tap("Scatter or huddle")
  compare(tab)
  strike_twice(tab, :large_phone, middle_of(tab, "Close"), 100ms)
  expect not is_comparing(tab) and count(tab)[0] == "Blueberry 64 votes"
  expect tab.is_disabled("Undo") and tab.is_disabled(restart)
}

type Way = close_help | outside_help | close_comparison | watch | skip | keep_crowd | start_over

// Opens a dialog, and gives a place where a click closes it in this way.
fn open_dialog(tab: BrowserTab, way: Way) -> (F64, F64) {
  match way {
    :close_help | :outside_help => tab.click("How it works")
    :close_comparison | :watch | :skip => {
      // The key leaves a phone's page scrolled to the sand, where the button wouldn't.
      tab.press("v")
      wait(1s)
    }
    :keep_crowd | :start_over => tab.click(restart)
  }

  match way {
    :close_help | :close_comparison => middle_of(tab, "Close")
    :outside_help => (4.0, 300.0)
    :watch => middle_of(tab, watch_button(:single))
    :skip => middle_of(tab, skip_button(:single))
    :keep_crowd => middle_of(tab, "Keep my crowd")
    :start_over => middle_of(tab, "Start over")
  }
}

// A race that's being watched goes on changing the count and the caption by itself.
fn apart_from_race(tab: BrowserTab) -> Snapshot {
  if tab.is_visible("Pause") { Snapshot { ..snapshot(tab), results: [] } } else { snapshot(tab) }
}

test "however a click closes a dialog, a press in the next half second does nothing, anywhere" {
  set_time_limit(3m)
  (device, way) = (each(Device.laptop, Device.large_phone), each(Way.all))
  tab = open_on(device, small_crowd)
  var dice = random.new(10 * Int(device) + Int(way))
  controls = ["Ask", "Leaps", "Undo", "The spoiler", "One move", "Play", "How it works"]
  for behind in [css(canvas), controls[Int(way)]] {
    tab.click("Paint")
    click(tab, 4 + dice.below(30), 20)
    strike(tab, device, open_dialog(tab, way))
    expect tab.count(css("dialog[open]")) == 0
    closed = apart_from_race(tab)
    wait([0ms, 300ms, 480ms][dice.below(3)])

    // A press that begins too soon is still ignored when it ends later.
    press_at(tab, device, middle_of(tab, behind))
    wait([0ms, 200ms][dice.below(2)])
    let_go(tab, device)
    expect apart_from_race(tab) == closed
    wait(520ms)
    strike(tab, device, middle_of(tab, "Erase"))
    expect tab.attribute("Erase", "aria-pressed") == "true"
  }
}

test "a press is taken at once in a dialog that's still open, or after a key has closed one" {
  set_time_limit(2m)
  tab = open_on(:laptop, "/")
  tab.click("How it works")
  tab.click(css(".help h2"))
  tab.click("Close")
  expect tab.count(css("dialog[open]")) == 0
  tab.press_in("How it works", "enter")
  expect tab.count(css("dialog[open]")) == 1
  wait(1s)
  tab.press_in("Close", each("enter", "escape"))
  tab.click("Runoff")
  expect tab.is_checked("Runoff")
}

test "a stroke that begins too soon paints nothing, however long it's held" {
  set_time_limit(2m)
  tab = open_on(:laptop, "/")
  for control in ["Paint", "How it works", "Close"] { tab.click(control) }
  wait(200ms)
  hold(tab, :laptop, [(14.0, 20.0)])
  wait(1s)
  point(tab, 20, 20)
  tab.pointer_up()
  expect tab.is_visible("189 ballots") and tab.is_disabled("Undo")
}
