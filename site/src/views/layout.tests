// What can be seen and reached on a small screen.
import test_tabs { BrowserTab, css, open_blank_tab, wait }
import ../rules/code
import ../rules/helpers { spot }
import ./comparing { compare, in_heat }
import ./driving { canvas, count, headline }

with test_tabs

// How many pixels a fingertip needs.
const tip = 30.0

data Screen { tab: BrowserTab, width: F64, height: F64 }

fn touch_screen(width: Int, height: Int, address: Str) -> Screen {
  tab = open_blank_tab()
  tab.add_touch_screen()
  tab.resize(width, height)
  tab.visit(address)
  tab.set_frame_rate(5)
  Screen { tab, width: F64(width), height: F64(height) }
}

// The browser scrolls by whole pixels, so a part of one may be left over.
fn Screen.shows_all_of(self, target: Str) -> Bool {
  box = @tab.bounding_box(target)
  box.x > -1.0
    and box.y > -1.0
    and box.x + box.width < @width + 1.0
    and box.y + box.height < @height + 1.0
}

// The middle of a fingertip's room that's on the screen and off the sand, if there's any.
fn Screen.place_to_swipe(self) -> (F64, F64)? {
  sand = @tab.bounding_box(css(canvas))
  if sand.x >= tip { return (tip / 2.0, @height / 2.0) }
  if sand.y >= tip { return (@width / 2.0, tip / 2.0) }
  if sand.y + sand.height <= @height - tip { return (@width / 2.0, @height - tip / 2.0) }
  none
}

// A test's own taps scroll to their targets, which a person's can't.
fn Screen.swipe_to(self, target: Str) {
  for _ in 0..20 {
    if @shows_all_of(target) { return }
    (x, y) = @place_to_swipe() else panic("the sand leaves nowhere to swipe")
    page = @tab.bounding_box(css("body"))
    @tab.finger_down(css("body"), x - page.x, y - page.y)
    pull = if @tab.bounding_box(target).y < 0.0 { 120.0 } else { -120.0 }
    @tab.finger_move(css("body"), x - page.x, y - page.y + pull)
    @tab.finger_up()
  }

  panic("swipes don't bring it into view")
}

fn take_race_for_points(screen: Screen, button: Str) {
  screen.tab.tap("Scatter or huddle")
  compare(screen.tab)
  screen.tab.tap(in_heat(:points, button))
  wait(1s)
}

test "on a phone held sideways, swipes reach the count and Rewind after a skip" {
  set_time_limit(2m)
  screen = touch_screen(667, 375, "/")
  tab = screen.tab
  take_race_for_points(screen, "button:last-child")
  expect screen.shows_all_of(css(canvas))
  screen.swipe_to(css(".count li:first-child"))
  expect count(tab)[0] == "Blueberry 499 points"
  screen.swipe_to("Rewind")
  tab.tap("Rewind")
  saved = code.parse(tab.stored(:local, "beach.scatter") else "")
  expect saved?.lineup.spot_of(:blueberry) == spot(17, 11)
}

test "on a phone held sideways, swipes reach Pause while a race is watched" {
  set_time_limit(2m)
  screen = touch_screen(640, 360, "/")
  take_race_for_points(screen, "button:first-child")
  expect screen.shows_all_of(css(canvas))
  screen.swipe_to("Pause")
  screen.tab.tap("Pause")
  expect screen.tab.is_visible("Play") and headline(screen.tab).starts_with("Move ")
  screen.swipe_to(css(".count li:first-child"))
}
