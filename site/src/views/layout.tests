// What can be seen and reached on a small screen.
import random
import test_tabs { BoundingBox, BrowserTab, becomes_true, css, role, wait }
import ../rules/helpers { spot }
import ./driving {
  Device, canvas, compare, count, drag, headline, open_on, opening_count, saved_scene, skip_button,
  small_crowd, watch_button,
}

with test_tabs

// How many pixels a fingertip needs.
const tip = 30.0

data Screen { tab: BrowserTab, width: F64, height: F64 }

fn Screen.of(device: Device, address: Str) -> Screen {
  Screen { tab: open_on(device, address), width: F64(device.width), height: F64(device.height) }
}

// The browser scrolls by whole pixels, so a part of one may be left over.
fn Screen.shows_all_of(self, target: Str) -> Bool {
  box = @tab.bounding_box(target)
  box.x > -1.0
    and box.y > -1.0
    and box.x + box.width < @width + 1.0
    and box.y + box.height < @height + 1.0
}

// Swipes along the screen's left edge, from wherever there's room off the sand. A test's own taps
// scroll to their targets, which a person's can't.
fn Screen.swipe_to(self, target: Str) {
  for _ in 0..30 {
    if @shows_all_of(target) { return }
    (sand, page) = (@tab.bounding_box(css(canvas)), @tab.bounding_box(css("body")))
    is_above = @tab.bounding_box(target).y < 0.0
    starts =
      [0.05, 0.3, 0.5, 0.75].map(share => @height * if is_above { share } else { 1.0 - share })
    from = starts.first_where(y => {
      not sand.overlaps(BoundingBox { x: 0.0, y: y - tip / 2.0, width: tip, height: tip })
    }) else panic("the sand leaves nowhere to swipe")

    to = from + @height * if is_above { 0.2 } else { -0.2 }
    @tab.finger_down(css("body"), tip / 2.0, from - page.y)
    @tab.finger_move(css("body"), tip / 2.0, to - page.y)
    @tab.finger_up()
  }

  panic("swipes don't bring it into view")
}

fn take_race_for_points(screen: Screen, button: Str) {
  screen.tab.tap("Scatter or huddle")
  compare(screen.tab)
  screen.tab.tap(button)
  wait(1s)
}

test "on a phone held sideways, swipes reach the count and Rewind after a skip" {
  set_time_limit(2m)
  screen = Screen.of(:sideways, "/")
  tab = screen.tab
  take_race_for_points(screen, skip_button(:points))
  expect screen.shows_all_of(css(canvas))
  screen.swipe_to(css(".count li:first-child"))
  expect count(tab)[0] == "Blueberry 499 points"
  screen.swipe_to("Rewind")
  tab.tap("Rewind")
  expect saved_scene(tab, "scatter")?.lineup.spot_of(:blueberry) == spot(17, 11)
}

test "on a phone held sideways, swipes reach Pause while a race is watched" {
  set_time_limit(2m)
  screen = Screen.of(:small_sideways, "/")
  take_race_for_points(screen, watch_button(:points))
  expect screen.shows_all_of(css(canvas))
  screen.swipe_to("Pause")
  screen.tab.tap("Pause")
  expect screen.tab.is_visible("Play") and headline(screen.tab).starts_with("Move ")
  screen.swipe_to(css(".count li:first-child"))
}

// A finger on the sand never scrolls, so it mustn't be able to cover the screen.
test "on a screen of any shape, all of the sand fits, and leaves room to swipe" {
  set_time_limit(2m)
  var dice = random.new(26)
  tab = open_on(:large_phone, "/")
  for _ in 0..80 {
    (width, height) = (320 + dice.below(1100), 240 + dice.below([200, 900][dice.below(2)]))
    tab.resize(width, height)
    sand = tab.bounding_box(css(canvas))
    expect sand.x >= 0.0 and sand.x + sand.width <= F64(width)
    expect sand.height + 2.0 * tip <= F64(height)

    // It keeps its shape, and isn't made much smaller than it has to be.
    expect (sand.height - sand.width * 672.0 / 996.0).abs() < 1.0
    expect sand.width >= 0.5 * F64(width) or sand.height >= 0.6 * F64(height)
  }
}

test "on a phone held sideways, a finger on the sand drags and paints" {
  set_time_limit(2m)
  screen = Screen.of(each(Device.sideways, Device.large_sideways), "/")
  tab = screen.tab
  screen.swipe_to(css(canvas))
  drag(tab, :phone, [(8.0, 13.0), (12.0, 18.0)])
  expect count(tab) != opening_count and count(tab).has("Blueberry 79 votes")
  tab.tap("Paint")
  drag(tab, :phone, [(18.0, 3.0), (18.0, 22.0)])
  expect not tab.is_visible("189 ballots")
}

// A test's zoom ends when its fingers lift, so a second pinch can't be tried here.
test "while the page is zoomed in, the sand leaves two fingers to the browser" {
  set_time_limit(2m)
  tab = open_on(:sideways, "/")
  expect tab.count(css("#beach.zoomed")) == 0
  tab.finger_down(css(".story"), 250.0, 20.0)
  tab.finger_down(css(".story"), 350.0, 20.0, finger: 2)
  tab.finger_move(css(".story"), 500.0, 20.0, finger: 2)
  expect becomes_true(1s, () => tab.count(css("#beach.zoomed")) == 1)
  for finger in [1, 2] { tab.finger_up(finger: finger) }
  expect becomes_true(1s, () => tab.count(css("#beach.zoomed")) == 0)
}

test "on a phone, a link opens with all of its tab in view" {
  set_time_limit(2m)
  expect Screen.of(:large_phone, small_crowd).shows_all_of("Shared with you")
}

test "in a narrow window, a mouse can open Your beach" {
  set_time_limit(2m)
  tab = open_on(:laptop, "/")
  tab.resize(600, 700)
  expect Screen { tab, width: 600.0, height: 700.0 }.shows_all_of("Your beach")
  tab.click("Your beach")
  expect tab.is_visible("0 ballots")
}

test "at any width, every scene's tab is in view, and none covers another" {
  set_time_limit(2m)
  tab = open_on(each(Device.laptop, Device.large_phone), small_crowd)
  for width in 320..=1200 by 55 {
    tab.resize(width, 700)
    (row, boxes) = (tab.bounding_box(css(".scenes")), tab.bounding_boxes(role(:tab)))
    expect boxes.size == 7 and not tab.overflows_horizontally(css("html, .scenes"))
    for box in boxes {
      expect box.x >= 0.0
        and box.x + box.width <= F64(width)
        and box.y + box.height <= row.y + row.height + 1.0
      expect boxes.count(other => other.overlaps(BoundingBox {
        ..box,
        y: box.y + 1.0,
        height: box.height - 2.0,
      })) == 1
    }
  }
}
