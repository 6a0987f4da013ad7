// What a press does, and where a cart comes down after a drag that's short or near an edge.
import math { tau }
import random
import test_tabs { BrowserTab, css }
import ../rules/helpers { cart, group, lineup_of, spot }
import ../rules/grid { Spot }
import ../views/driving {
  Device, canvas, color, count, drag, headline, hold, is_close, let_go, open_beach, open_on,
  opening_count, pixel, point, saved_beach, saved_scene,
}
import ../rules/lineup { Flavor }

with test_tabs

// Mint stands beside Cherry, and wins the only sunbather if it goes up by one spot.
fn open_neighbors(device: Device) -> BrowserTab {
  lineup = lineup_of([cart(:cherry, 10, 10), cart(:mint, 11, 10)])
  open_beach(Beach { crowd: group(1, 10, 2), lineup, rule: :single }, device)
}

fn mint(tab: BrowserTab) -> Spot? { saved_beach(tab).lineup.spot_of(:mint) }

const mint_wins: List<Text> = ["Mint 1 vote", "Cherry 0 votes"]

test "a drag of just over half a spot reaches the next one, and wins there" {
  set_time_limit(2m)
  device = each(Device.laptop, Device.large_tablet)
  tab = open_neighbors(device)
  drag(tab, device, [(11.0, 10.0), (11.0, 9.4)])
  expect mint(tab) == spot(11, 9) and count(tab) == mint_wins
}

test "a shake across the edge of a spot is only a click, and a little more is a drag" {
  set_time_limit(2m)
  (device, past_limit) = each((Device.laptop, 9.1), (Device.phone, 8.7))
  tab = open_neighbors(device)
  drag(tab, device, [(11.0, 9.65), (11.0, 9.35)])
  expect mint(tab) == spot(11, 10) and tab.is_disabled("Undo")
  drag(tab, device, [(11.0, 9.65), (11.0, past_limit)])
  expect mint(tab) == spot(11, 9) and count(tab) == mint_wins
}

test "a drag that comes back to where it began is still a drag, even by way of a rival" {
  set_time_limit(2m)
  tab = open_neighbors(:laptop)
  drag(tab, :laptop, [(10.7, 9.6), (each(12.0, 10.0), 10.0), (10.7, 9.35)])
  expect mint(tab) == spot(11, 9) and count(tab) == mint_wins
}

test "a cart comes down on the spot under the pointer, right up to that spot's corners" {
  set_time_limit(2m)
  device = each(Device.laptop, Device.monitor, Device.phone)
  tab = open_neighbors(device)
  var from = (11.0, 10.0)
  for (column, row, off_center) in [(1, 1, -0.4), (38, 23, -0.4), (1, 1, 0.4), (38, 23, 0.4)] {
    drag(tab, device, [from, (F64(column) + off_center, F64(row) + off_center)])
    expect mint(tab) == spot(column, row)
    from = (F64(column), F64(row))
  }
}

fn pixels_per_spot(tab: BrowserTab) -> F64 { pixel(tab, 1.0, 0.0).0 - pixel(tab, 0.0, 0.0).0 }

fn in_first_scene(tab: BrowserTab, flavor: Flavor) -> Spot? {
  (try saved_scene(tab, "three_winners")).lineup.spot_of(flavor)
}

test "on a phone, a tap on a parasol that slips 7 pixels shows the map, and moves nothing" {
  set_time_limit(2m)
  tab = open_on(:phone, "/")
  tab.tap("One move")
  expect in_first_scene(tab, :cherry) == spot(29, 12)
  drag(tab, :phone, [(29.0, 11.0), (29.0 + 7.0 / pixels_per_spot(tab), 11.0)])
  expect headline(tab).starts_with("Cherry would win")
  expect in_first_scene(tab, :cherry) == spot(29, 12)
  expect count(tab) == ["Blueberry 80 votes", "Cherry 69 votes", "Mint 40 votes"]
  expect tab.is_enabled("Rewind")
}

// The mouse aims just inside each whole unit. On the line between two, the browser's rounding
// decides which it's in.
test "a finger's drag of one spot on a phone, or a mouse's of 11 units, lands on the next spot" {
  set_time_limit(2m)
  (device, from, to) =
    each((Device.phone, 31.0, 30.0), (Device.laptop, 31.0 - 4.99 / 24.0, 31.0 - 15.99 / 24.0))
  tab = open_on(device, "/")
  drag(tab, device, [(from, 14.0), (to, 14.0)])
  expect in_first_scene(tab, :cherry) == spot(30, 14)
  expect count(tab) == ["Blueberry 80 votes", "Cherry 67 votes", "Mint 42 votes"]
}

// This looks at the frame's sides and foot, since the cart may hide its top.
fn is_framed(tab: BrowserTab, at: Spot) -> Bool {
  [(-0.5, 0.25), (0.5, 0.25), (0.0, 0.5)].all(((across, down)) => {
    is_close(color(tab, F64(at.column) + across, F64(at.row) + down), 0x33, 0x26, 0x1c)
  })
}

fn spot_under(place: (F64, F64)) -> Spot {
  spot(place.0.round().to_int_clamped(0, 39), place.1.round().to_int_clamped(0, 24))
}

// A cart on the edge can be pressed off the grid, where the nearest point of the sand says little
// about how far a finger has gone.
test "on any screen, a press is a tap until it passes the limit, and the frame says so" {
  set_time_limit(5m)
  (device, home) = each(
    (Device.phone, spot(11, 10)),
    (Device.phone, spot(0, 0)),
    (Device.small_tablet, spot(39, 0)),
    (Device.large_tablet, spot(11, 10)),
    (Device.narrow_window, spot(11, 10)),
  )
  lineup = lineup_of([cart(:cherry, 25, 20), cart(:mint, home.column, home.row)])
  start = Beach { crowd: group(1, 20, 15), lineup, rule: :single }
  tab = open_beach(start, device)

  // These are in spots. A mouse is only followed to the whole unit, so its limit is less sharp.
  limit = max(10.0 / 24.0, if device.has_touch { 8.0 / pixels_per_spot(tab) } else { 0.0 })
  margin = if device.has_touch { 0.01 } else { 0.15 }
  var dice = random.new(Int(device) + home.index()), taps = 0, moves = 0
  for _ in 0..14 {
    from = (F64(home.column) + 1.2 * dice.float() - 0.6, F64(home.row) + 1.6 * dice.float() - 1.2)
    var path: List<(F64, F64)> = [from], is_drag = false
    for _ in 0..=dice.below(2) {
      (share, angle) = ([0.4, 1.0 - margin, 1.0 + margin][dice.below(3)], tau * dice.float())
      path.push((from.0 + share * limit * angle.cos(), from.1 + share * limit * angle.sin()))
      if share > 1.0 { is_drag = true }
    }

    landing = if is_drag { spot_under(path[path.size - 1]) } else { home }
    hold(tab, device, path)
    expect is_framed(tab, landing)
    let_go(tab, device)
    expect saved_beach(tab) == start.dropped(:mint, landing)
    expect tab.is_disabled("Undo") == (landing == home)
    if not is_drag { taps += 1 }
    if landing == home { continue }
    moves += 1
    tab.click("Undo")
  }

  expect taps > 0 and moves > 0
}

fn above(column: F64, row: F64, units: F64) -> (F64, F64) { (column, row - units / 24.0) }

test "a click on the winner's crown picks it up, and moves nothing" {
  set_time_limit(2m)
  (device, units) = each((Device.laptop, 40.0), (Device.large_phone, 64.0))
  tab = open_on(device, "/")
  tab.click("Pick up Mint")
  drag(tab, device, [above(8.0, 13.0, units)])
  expect headline(tab).starts_with("Blueberry would win")
  expect count(tab) == opening_count and tab.is_disabled("Undo")
  drag(tab, device, [(12.0, 18.0)])
  expect in_first_scene(tab, :blueberry) == spot(12, 18) and count(tab).has("Blueberry 79 votes")
}

test "on a phone, a press on a parasol picks up its own cart, and not the one behind" {
  set_time_limit(2m)
  tab = open_on(:large_phone, "/")
  tab.tap("Scatter or huddle")
  drag(tab, :large_phone, [above(22.0, 14.0, 46.0)])
  expect headline(tab).starts_with("Orange") and tab.is_disabled("Undo")
  drag(tab, :large_phone, [above(18.0, 14.0, 44.0), (10.0, 20.0)])
  expect saved_scene(tab, "scatter")?.lineup.spot_of(:plum) == spot(10, 20)
  expect count(tab) == [
    "Mint 58 votes", "Plum 56 votes", "Orange 49 votes", "Blueberry 46 votes", "Cherry 32 votes",
  ]
}

// Cherry is on 31, 14. The place is this many units from its center.
fn click_by_cherry(across: F64, down: F64) -> BrowserTab {
  tab = open_on(:laptop, "/")
  tab.click("Pick up Mint")
  drag(tab, :laptop, [(31.0 + across / 24.0, 14.0 + down / 24.0)])
  tab
}

test "a click that just misses a cart picks it up, and moves nothing" {
  set_time_limit(2m)
  (across, down) = each((27.0, 0.0), (0.0, 20.0))
  tab = click_by_cherry(across, down)
  expect headline(tab).starts_with("Cherry would win")
  expect count(tab) == opening_count and tab.is_disabled("Undo")
}

test "a click that's a little farther off sends the cart that's picked up there" {
  set_time_limit(2m)
  (across, down, landing) =
    each((32.0, 0.0, spot(32, 14)), (0.0, 25.0, spot(31, 15)), (0.0, -42.0, spot(31, 12)))
  tab = click_by_cherry(across, down)
  expect in_first_scene(tab, :mint) == landing
  if across > 0.0 {
    expect count(tab) == ["Blueberry 93 votes", "Cherry 49 votes", "Mint 47 votes"]
  }
}

test "a click on the sea sends the cart that's picked up to the top row" {
  set_time_limit(2m)
  tab = open_on(:laptop, "/")
  tab.click("Pick up Mint")
  drag(tab, :laptop, [(20.0, -2.0)])
  expect in_first_scene(tab, :mint) == spot(20, 0)
  expect count(tab) == ["Cherry 84 votes", "Blueberry 83 votes", "Mint 22 votes"]
}

// The style sheet gives each of the canvas's classes its cursor.
fn cursor(tab: BrowserTab) -> Text { tab.attribute(css(canvas), "class") else "" }

fn point_at_crown(tab: BrowserTab) {
  (x, y) = pixel(tab, 8.0, 13.0 - 40.0 / 24.0)
  tab.point_at(css(canvas), x, y)
}

test "the cursor is an open hand over a cart, a closed one on it, and a crosshair for the brush" {
  set_time_limit(2m)
  tab = open_on(:laptop, "/")
  point(tab, 14, 20)
  expect cursor(tab) == ""
  point_at_crown(tab)
  expect cursor(tab) == "grabbable"
  tab.pointer_down()
  expect cursor(tab) == "carrying"
  tab.pointer_up()
  tab.click("Paint")
  point_at_crown(tab)
  expect cursor(tab) == "aiming"
}

test "the arrows take the brush from under the mouse, and leave the mouse's cursor as it was" {
  set_time_limit(2m)
  tab = open_on(:laptop, "/")
  point(tab, 8, 13)
  tab.press_in(css(canvas), "a")
  expect headline(tab) == "1. Blueberry, 2. Mint, 3. Cherry"
  for _ in 0..14 { tab.press("right") }
  expect headline(tab).starts_with("1. Mint")
  tab.press("m")
  expect cursor(tab) == "grabbable"
  tab.press("a")
  point(tab, 38, 14)
  expect headline(tab) == "1. Cherry, 2. Mint, 3. Blueberry"
}
