// These read the canvas back, on beaches that are small enough to work out by hand.
import random { Rng }
import test_tabs { BrowserTab, css, open_tab, wait }
import ../rules/code
import ../rules/helpers { cart, group, lineup_of, spot }
import ../rules/lineup { Flavor }
import ../rules/race { Move }
import ../rules/strategy { Outcome }
import ../views/comparing { click_skip, compare }
import ../views/driving {
  Device, click, color, count, drag, headline, is_close, is_flavor, open_beach, open_on, point,
  saved_beach,
}

with test_tabs

// Three sunbathers are near Mint and one is near Cherry. Their average position is 10, 12.
fn open_small_beach() -> BrowserTab {
  crowd = group(1, 4, 4) + group(1, 4, 20) + group(1, 2, 12) + group(1, 30, 12)
  lineup = lineup_of([cart(:mint, 8, 6), cart(:cherry, 36, 20)])
  tab = open_tab("/#beach={code.write(Beach { crowd, lineup, rule: :single })}")
  tab.resize(1920, 1200)
  tab.set_frame_rate(5)
  tab.press("escape")
  tab
}

fn is_mint(tab: BrowserTab, column: F64, row: F64) -> Bool {
  is_close(color(tab, column, row), 0x0a, 0x9c, 0x78)
}

fn is_cherry(tab: BrowserTab, column: F64, row: F64) -> Bool {
  is_close(color(tab, column, row), 0xdc, 0x2f, 0x55)
}

fn is_sand(tab: BrowserTab, column: F64, row: F64) -> Bool {
  is_close(color(tab, column, row), 0xf9, 0xeb, 0xc8)
}

fn has_crown(tab: BrowserTab, column: F64, row: F64) -> Bool {
  is_close(color(tab, column, row - 1.58), 0xff, 0xd2, 0x1f)
}

test "towels have their favorite's color, the winner has the crown, and the cross is at the middle" {
  set_time_limit(2m)
  tab = open_small_beach()
  expect count(tab) == ["Mint 3 votes", "Cherry 1 vote"]
  expect is_mint(tab, 4.15, 20.0) and is_cherry(tab, 30.15, 12.0)
  expect has_crown(tab, 8.0, 6.0) and not has_crown(tab, 36.0, 20.0)
  expect is_close(color(tab, 10.0, 12.0), 0x33, 0x26, 0x1c)
  bars = tab.bounding_boxes(css(".bar div"))
  expect (bars[0].width / tab.bounding_boxes(css(".bar"))[0].width).is_near(0.75, 0.01)

  tab.click("Pick up Cherry")
  click(tab, 6, 15)
  expect is_cherry(tab, 4.15, 20.0) and is_mint(tab, 30.15, 12.0)
  expect count(tab) == ["Cherry 2 votes", "Mint 2 votes"]
  expect has_crown(tab, 6.0, 15.0) and not has_crown(tab, 8.0, 6.0)
}

test "a trail runs from where a cart was to where it is, until the race is rewound" {
  set_time_limit(2m)
  tab = open_small_beach()
  tab.click("Leaps")
  tab.click("One move")
  wait(1s)
  expect headline(tab) == "Move 1: Cherry climbs from 2nd to 1st."

  to = saved_beach(tab).lineup.carts[0].spot
  (column, row) = (F64(36 + to.column) / 2.0, F64(20 + to.row) / 2.0)

  // The newest line is nine parts Cherry to one part sand.
  expect is_close(color(tab, column, row), 223, 66, 96)
  expect has_crown(tab, F64(to.column), F64(to.row))
  tab.click("Rewind")
  expect is_sand(tab, column, row) and has_crown(tab, 8.0, 6.0)
}

test "a ballot's lines run from the sunbather to each cart" {
  tab = open_small_beach()
  tab.click("Ask")
  point(tab, 29, 11)
  expect headline(tab) == "1. Cherry, 2. Mint"
  expect is_cherry(tab, 31.5, 14.0) and is_mint(tab, 24.5, 10.5)
}

test "the fullest beach takes no more sunbathers, and can still be played" {
  set_time_limit(2m)
  crowd = List.filled_by(400, i => Point { x: 40 + i % 25 * 36, y: 20 + i / 25 * 30 })
  lineup = lineup_of(Flavor.all.map(flavor => cart(flavor, 5 + Int(flavor) * 5, 12)))
  tab = open_tab("/#beach={code.write(Beach { crowd, lineup, rule: :points })}")
  tab.click("Paint")
  click(tab, 20, 23)
  expect headline(tab).starts_with("The beach is full.") and tab.is_visible("400 ballots")
  tab.click("Leaps")
  tab.click("One move")
  expect headline(tab).starts_with("Move 1: Blueberry climbs")
}

// Cherry's first leap is from 36, 20 to 10, 14, and the newest line is nine parts Cherry.
test "trails last through a comparison, and a race that's skipped has the trails that Play leaves" {
  set_time_limit(2m)
  tab = open_small_beach()
  for control in ["Leaps", "One move"] { tab.click(control) }
  wait(1s)
  compare(tab)
  tab.press("escape")
  expect is_close(color(tab, 23.0, 17.0), 223, 66, 96)

  compare(tab)
  click_skip(tab, :single)
  (skipped_to, skipped) = (headline(tab), color(tab, 23.0, 17.0))
  expect not is_sand(tab, 23.0, 17.0)
  tab.click("Rewind")
  for _ in 0..60 {
    if headline(tab) != skipped_to { tab.press("n") }
  }

  wait(1s)
  expect headline(tab) == skipped_to and color(tab, 23.0, 17.0) == skipped
}

// Blueberry stands on the only sunbather, so it has the crown, and no rival's map has any tint.
fn draw_gathering(edit dice: Rng, column: Int, row: Int) -> Beach {
  var lineup = lineup_of([cart(:blueberry, column, row), cart(:cherry, 20, 20)])
  for flavor in Flavor.all[1..] {
    placed = cart(
      flavor,
      (column - 5 + dice.below(11)).clamp(0, 39),
      (row - 4 + dice.below(9)).clamp(0, 24),
    )
    lineup = lineup.added(placed) else lineup.moved(flavor, placed.spot) else lineup
  }

  Beach { crowd: group(1, column, row), lineup, rule: :single }
}

// Somewhere on or around one of these figures, in spots, and inside the picture.
fn draw_place(edit dice: Rng, figures: [Point], scale: F64) -> (F64, F64) {
  origin = figures[dice.below(figures.size)]
  x = (F64(origin.x) + (50.0 * dice.float() - 25.0) * scale).clamp(-14.0, 974.0)
  y = (F64(origin.y) + (70.0 * dice.float() - 50.0) * scale).clamp(-54.0, 610.0)
  (x / 24.0 - 0.5, y / 24.0 - 0.5)
}

test "on any screen, a click picks up the cart whose paint is under it, and moves nothing" {
  set_time_limit(5m)
  (device, column, row) = each(
    (Device.laptop, 20, 10),
    (Device.monitor, 39, 0),
    (Device.phone, 20, 10),
    (Device.large_phone, 0, 0),
    (Device.narrow_window, 20, 2),
    (Device.small_tablet, 3, 23),
  )
  var dice = random.new(Int(device)), crowns = 0, bodies = 0
  beach = draw_gathering(edit dice, column, row)
  tab = open_beach(beach, device)
  scale = scenery.cart_scale(tab.bounding_box(css("#beach")).width)
  figures =
    beach.lineup.carts.map(it => it.spot.center()) + huddle.tags(beach, scale).map(it => it.at)
  crowned = huddle.tags(beach, scale).first_where(it => it.cart.flavor == :blueberry)?.at
    else beach.crowd[0]

  // The cart that's picked up is drawn in front, so the order changes from click to click.
  tab.press("escape")
  while crowns < 3 or bodies < 14 {
    place = draw_place(edit dice, if bodies < 14 { figures } else { [crowned] }, scale)
    paint = color(tab, place.0, place.1)
    is_crown = is_close(paint, 0xff, 0xd2, 0x1f)
    owner = if is_crown {
      Flavor.blueberry
    } else {
      Flavor.all.first_where(flavor => is_flavor(paint, flavor)) else continue
    }

    drag(tab, device, [place])
    expect headline(tab).starts_with(owner.label) and tab.is_disabled("Undo")
    if is_crown { crowns += 1 } else { bodies += 1 }

    // The edge of Blueberry's tint has Blueberry's color.
    if owner == :blueberry { tab.press("escape") }
  }
}

// Cherry is on 20, 10, and Mint is on 22, 12, where its parasol overlaps Cherry's icebox.
test "where two whole carts overlap, a tap picks up the one in front" {
  set_time_limit(2m)
  tab = open_on(:large_phone, "/#beach=020a000300f501d402fm3c9c")
  (column, row) = (20.0 + 21.0 / 24.0, 10.0 + 11.0 / 24.0)
  tab.press("escape")
  expect is_mint(tab, column, row)
  drag(tab, :large_phone, [(column, row)])
  expect headline(tab).starts_with("Mint")

  tab.tap("Pick up Cherry")
  expect is_cherry(tab, column, row)
  drag(tab, :large_phone, [(column, row)])
  expect headline(tab).starts_with("Cherry") and tab.is_disabled("Undo")
}

test "a cart that's gliding is picked up where it's drawn" {
  set_time_limit(2m)
  tab = open_small_beach()
  tab.set_frame_rate(10)
  for control in ["Leaps", "One move"] { tab.click(control) }
  wait(100ms)

  // Cherry has the crown for its leap from 36, 20 to 10, 14.
  way = List.filled_by(
    40,
    step => (34.0 - 0.5 * F64(step), 20.0 - (2.0 + 0.5 * F64(step)) * 6.0 / 26.0),
  )
  place = way.first_where(((column, row)) => has_crown(tab, column, row))
    else panic("Cherry isn't on its way")
  leapt = saved_beach(tab)
  drag(tab, :monitor, [place])
  expect headline(tab).starts_with("Cherry would win") and saved_beach(tab) == leapt
}

fn picture_of(beach: Beach) -> Picture {
  Picture { beach, forecast: none, is_carrying: false, brush: none, voter: none, trails: Trails {} }
}

fn mouse_at(column: F64, row: F64) -> Pointer {
  Pointer { id: 1, x: 24.0 * column + 12.0, y: 24.0 * row + 12.0, cart_scale: 1.0 }
}

// Mint is halfway from one side of Cherry to the other, and its pin is drawn after Cherry's.
test "a pin that glides over another is the one that's picked up" {
  lineup = lineup_of([cart(:cherry, 10, 10), cart(:mint, 11, 10)])
  outcome = Outcome { place: 1, score: 1 }
  (from, to) = (spot(9, 10), spot(11, 10))
  move = Move { flavor: :mint, from, to, rule: :single, before: outcome, after: outcome }
  still = picture_of(Beach { crowd: group(1, 30, 20), lineup, rule: :single })
  gliding = Picture { ..still, trails: Trails { moves: [move], progress: 0.5 } }
  expect still.cart_at(mouse_at(10.0, 10.0)) == :cherry
  expect gliding.cart_at(mouse_at(10.0, 10.0)) == :mint
}

// The sand is paler in the clearing round a cart.
fn is_bare(tab: BrowserTab, column: F64, row: F64) -> Bool {
  is_sand(tab, column, row) or is_close(color(tab, column, row), 253, 244, 221)
}

// The outline, the pole, the wheels and a tag's line have no flavor's color. Between them it's
// sand.
test "a cart ends where its ink does, whether it's whole or has a tag" {
  set_time_limit(5m)
  lineup = lineup_of([cart(:cherry, 10, 10), cart(:mint, each(30, 11), 10)])
  beach = Beach { crowd: group(1, 2, 22), lineup, rule: :single }
  tab = open_beach(beach, :monitor)
  tab.press("escape")
  picture = picture_of(beach)
  figures = [lineup.carts[0].spot.center()] + huddle.tags(beach, 1.0).map(it => it.at)
  var dice = random.new(3), inked = 0, bare = 0
  while inked < 30 or bare < 30 {
    (column, row) = draw_place(edit dice, figures, 1.0)
    paint = color(tab, column, row)
    found = picture.cart_at(mouse_at(column, row))
    if is_close(paint, 0x33, 0x26, 0x1c) {
      expect found is not none
      inked += 1
    } else if bare < 30
        and [(0.04, 0.0), (-0.04, 0.0), (0.0, 0.04), (0.0, -0.04)].all(((across, down)) => {
          is_bare(tab, column + across, row + down)
        }) {
      expect found is none
      bare += 1
    }
  }
}
