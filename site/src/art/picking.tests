// These read the canvas to see what's drawn at a place, and then press there.
import random { Rng }
import test_tabs { BrowserTab, css }
import ../rules/beach { Beach }
import ../rules/helpers { cart, group, lineup_of, spot }
import ../rules/race { Move }
import ../rules/strategy { Outcome }
import ../views/driving { Device, color, drag, headline, is_close, is_flavor, open_beach, open_on }
import ./scenery
import ./trails { Trails }

with test_tabs

// Blueberry stands on the only sunbather, so it has the crown, and no rival's map has any tint.
fn draw_gathering(edit dice: Rng, column: Int, row: Int) -> Beach {
  var lineup = lineup_of([cart(:blueberry, column, row), cart(:cherry, 20, 20)])
  for flavor in Flavor.all[1..] {
    placed = cart(
      flavor,
      (column - 5 + dice.below(11)).clamp(0, 39),
      (row - 4 + dice.below(9)).clamp(0, 24),
    )
    lineup = lineup.added(placed) else lineup.moved(flavor, placed.spot) else lineup
  }

  Beach { crowd: group(1, column, row), lineup, rule: :single }
}

// Somewhere on or around one of these figures, in spots, and inside the picture.
fn draw_place(edit dice: Rng, figures: [Point], scale: F64) -> (F64, F64) {
  origin = figures[dice.below(figures.size)]
  x = (F64(origin.x) + (50.0 * dice.float() - 25.0) * scale).clamp(-14.0, 974.0)
  y = (F64(origin.y) + (70.0 * dice.float() - 50.0) * scale).clamp(-54.0, 610.0)
  (x / 24.0 - 0.5, y / 24.0 - 0.5)
}

test "on any screen, a click picks up the cart whose paint is under it, and moves nothing" {
  set_time_limit(5m)
  (device, column, row) = each(
    (Device.laptop, 20, 10),
    (Device.monitor, 39, 0),
    (Device.phone, 20, 10),
    (Device.large_phone, 0, 0),
    (Device.narrow_window, 20, 2),
    (Device.small_tablet, 3, 23),
  )
  var dice = random.new(Int(device)), crowns = 0, bodies = 0
  beach = draw_gathering(edit dice, column, row)
  tab = open_beach(beach, device)
  scale = scenery.cart_scale(tab.bounding_box(css("#beach")).width)
  figures =
    beach.lineup.carts.map(it => it.spot.center()) + huddle.tags(beach, scale).map(it => it.at)
  crowned = huddle.tags(beach, scale).first_where(it => it.cart.flavor == :blueberry)?.at
    else beach.crowd[0]

  // The cart that's picked up is drawn in front, so the order changes from click to click.
  tab.press("escape")
  while crowns < 3 or bodies < 14 {
    place = draw_place(edit dice, if bodies < 14 { figures } else { [crowned] }, scale)
    paint = color(tab, place.0, place.1)
    is_crown = is_close(paint, 0xff, 0xd2, 0x1f)
    owner = if is_crown {
      Flavor.blueberry
    } else {
      Flavor.all.first_where(flavor => is_flavor(paint, flavor)) else continue
    }

    drag(tab, device, [place])
    expect headline(tab).starts_with(owner.label) and tab.is_disabled("Undo")
    if is_crown { crowns += 1 } else { bodies += 1 }

    // The edge of Blueberry's tint has Blueberry's color.
    if owner == :blueberry { tab.press("escape") }
  }
}

// Cherry is on 20, 10, and Mint is on 22, 12, where its parasol overlaps Cherry's icebox.
test "where two whole carts overlap, a tap picks up the one in front" {
  set_time_limit(2m)
  tab = open_on(:large_phone, "/#beach=020a000300f501d402fm3c9c")
  (column, row) = (20.0 + 21.0 / 24.0, 10.0 + 11.0 / 24.0)
  tab.press("escape")
  expect is_flavor(color(tab, column, row), :mint)
  drag(tab, :large_phone, [(column, row)])
  expect headline(tab).starts_with("Mint")

  tab.tap("Pick up Cherry")
  expect is_flavor(color(tab, column, row), :cherry)
  drag(tab, :large_phone, [(column, row)])
  expect headline(tab).starts_with("Cherry") and tab.is_disabled("Undo")
}

fn picture_of(beach: Beach) -> Picture {
  Picture { beach, forecast: none, is_carrying: false, brush: none, voter: none, trails: Trails {} }
}

fn mouse_at(column: F64, row: F64) -> Pointer {
  Pointer { id: 1, x: 24.0 * column + 12.0, y: 24.0 * row + 12.0, cart_scale: 1.0 }
}

// Mint is halfway from one side of Cherry to the other, and its pin is drawn after Cherry's.
test "a pin that glides over another is the one that's picked up" {
  lineup = lineup_of([cart(:cherry, 10, 10), cart(:mint, 11, 10)])
  outcome = Outcome { place: 1, score: 1 }
  (from, to) = (spot(9, 10), spot(11, 10))
  move = Move { flavor: :mint, from, to, rule: :single, before: outcome, after: outcome }
  still = picture_of(Beach { crowd: group(1, 30, 20), lineup, rule: :single })
  gliding = Picture { ..still, trails: Trails { moves: [move], progress: 0.5 } }
  expect cart_to_pick_up(still, mouse_at(10.0, 10.0)) == :cherry
  expect cart_to_pick_up(gliding, mouse_at(10.0, 10.0)) == :mint
}

// The sand is paler in the clearing round a cart.
fn is_bare(tab: BrowserTab, column: F64, row: F64) -> Bool {
  paint = color(tab, column, row)
  is_close(paint, 0xf9, 0xeb, 0xc8) or is_close(paint, 253, 244, 221)
}

// The outline, the pole, the wheels and a tag's line have no flavor's color. Between them it's
// sand.
test "a cart ends where its ink does, whether it's whole or has a tag" {
  set_time_limit(5m)
  lineup = lineup_of([cart(:cherry, 10, 10), cart(:mint, each(30, 11), 10)])
  beach = Beach { crowd: group(1, 2, 22), lineup, rule: :single }
  tab = open_beach(beach, :monitor)
  tab.press("escape")
  (shown, tags) = (picture_of(beach), huddle.tags(beach, 1.0))
  figures = [lineup.carts[0].spot.center()] + tags.map(it => it.at)
  var dice = random.new(3), inked = 0, bare = 0
  while inked < 30 or bare < 30 {
    (column, row) = draw_place(edit dice, figures, 1.0)
    paint = color(tab, column, row)
    found = drawn_under(mouse_at(column, row), shown, tags)
    if is_close(paint, 0x33, 0x26, 0x1c) {
      expect found is not none
      inked += 1
    } else if bare < 30
        and [(0.04, 0.0), (-0.04, 0.0), (0.0, 0.04), (0.0, -0.04)].all(((across, down)) => {
          is_bare(tab, column + across, row + down)
        }) {
      expect found is none
      bare += 1
    }
  }
}
