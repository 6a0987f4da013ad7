import test_tabs { BrowserTab, TestColor }
import ../rules/helpers { Near, cart, group, lineup_from, lineup_of, spot }
import ../rules/scenes { Scene }
import ../rules/trial { Trial }
import ../views/driving {
  Device, color, drag, headline, is_close, is_flavor, open_beach, saved_beach,
}

// Whether a point is under a whole cart, by the sizes that it's drawn at.
fn is_under_cart(x: F64, y: F64, origin: Point, is_winner: Bool, scale: F64) -> Bool {
  (across, down) = ((x - F64(origin.x)).abs() / scale, (y - F64(origin.y)) / scale)
  (across <= 22.5 and -34.0 <= down <= 16.6)
    or (is_winner and across <= 10.0 and -48.0 <= down <= 0.0)
}

fn is_under_disc(x: F64, y: F64, origin: Point, radius: F64) -> Bool {
  (x - F64(origin.x)).hypot(y - F64(origin.y)) <= radius
}

// The corners and the center of a letter, and of the crown if there is one.
fn telling_points(origin: Point, is_tag: Bool, is_winner: Bool, scale: F64) -> List<(F64, F64)> {
  var centers: List<(F64, F64)> = [(if is_tag { 0.0 } else { -6.0 }, 0.0)]
  if is_winner {
    centers.push((0.0, if is_tag { -20.0 } else { -41.0 }))
  }

  around: [(F64, F64)] = [(0.0, 0.0), (-7.0, -7.0), (7.0, -7.0), (-7.0, 7.0), (7.0, 7.0)]
  centers.flat_map(((x, y)) => around.map(((across, down)) => {
    (F64(origin.x) + (x + across) * scale, F64(origin.y) + (y + down) * scale)
  }))
}

test "in any huddle, even in a corner, nothing covers a letter, the crown or the cross" (
  places: [(Flavor, Near, Near)],
  middle: (Near, Near),
  is_right: Bool,
  is_low: Bool,
  size: Near,
) {
  set_time_limit(2m)
  (left, top, scale) =
    (if is_right { 34 } else { 0 }, if is_low { 19 } else { 0 }, 1.0 + F64(size) * 0.3)
  lineup = lineup_of(
    lineup_from(places).carts.map(it => cart(it.flavor, left + it.spot.column, top + it.spot.row))
  )
  beach = Beach { crowd: group(1, left + middle.0, top + middle.1), lineup, rule: :single }
  (found, cross) = (tags(beach, scale), beach.crowd[0])
  is_on_top = is_cross_on_top(beach, cross, found, scale)
  is_huddled = lineup.carts.all(
    it => lineup.carts.count(other => {
      (it.spot.column - other.spot.column).pow(2) + (it.spot.row - other.spot.row).pow(2) <= 16
    }) > 1
  )

  expect is_on_top or not is_huddled
  for shown in lineup.carts {
    tag = found.first_where(it => it.cart == shown)
    origin = tag?.at else shown.spot.center()
    for (x, y) in telling_points(origin, tag is not none, beach.winner() == shown.flavor, scale) {
      expect not (is_on_top and is_under_disc(x, y, cross, 8.0 * scale))
      if tag is not none { expect -18.0 <= x <= 978.0 and -58.0 <= y <= 614.0 }
      for other in lineup.carts {
        if found.first_where(it => it.cart == other) is some(its) {
          expect not is_under_disc(x, y, other.spot.center(), min(9.0 * scale, 12.0))
          expect other == shown or not is_under_disc(x, y, its.at, 13.0 * scale)
        } else if other != shown {
          expect not is_under_cart(x, y, other.spot.center(), beach.winner() == other.flavor, scale)
        }
      }
    }
  }
}

test "no scene begins with a tag, on a laptop or a phone" {
  expect Scene.all.all(scene => tags(scene.beach(), each(1.0, 1.6)).is_empty())
}

test "a cart that stands alone on the cross is drawn whole, and over it" {
  lineup = lineup_of([cart(:cherry, 10, 10), cart(:mint, 15, 10)])
  beach = Beach { crowd: group(1, 10, 10), lineup, rule: :single }
  expect tags(beach, 1.0).is_empty() and not is_cross_on_top(beach, beach.crowd[0], [], 1.0)
}

fn huddle_for_points() -> Beach {
  var trial = Trial(Beach { ..Scene.scatter.beach(), rule: :points }, :steps)
  trial.run(20)
  trial.beach
}

fn color_beside(tab: BrowserTab, at: Point, across: F64, down: F64) -> TestColor {
  color(tab, (F64(at.x) + across) / 24.0 - 0.5, (F64(at.y) + down) / 24.0 - 0.5)
}

test "after the race for points, every letter, the crown and the cross can be seen" with test_tabs {
  set_time_limit(2m)
  (device, scale) = each((Device.monitor, 1.0), (Device.phone, 1.6))
  beach = huddle_for_points()
  (tab, found) = (open_beach(beach, device), tags(beach, scale))
  expect found.size == 5
  for tag in found {
    expect is_flavor(color_beside(tab, tag.at, 10.0 * scale, 0.0), tag.cart.flavor)
    expect any step in -6..=6 {
      color_beside(tab, tag.at, F64(step) * scale, 2.0 * scale).r > 250
    }

    is_crowned = is_close(color_beside(tab, tag.at, 0.0, -17.0 * scale), 0xff, 0xd2, 0x1f)
    expect is_crowned == (tag.cart.flavor == :blueberry)

    // The cross lies over Blueberry's pin.
    if not is_crowned {
      expect is_flavor(color_beside(tab, tag.cart.spot.center(), 0.0, 0.0), tag.cart.flavor)
    }
  }

  middle = crowd.middle(beach.crowd) else panic("there's nobody")
  expect is_close(color_beside(tab, middle, 0.0, 0.0), 0x33, 0x26, 0x1c)
}

fn in_spots(at: Point) -> (F64, F64) { (F64(at.x) / 24.0 - 0.5, F64(at.y) / 24.0 - 0.5) }

test "a press on a tag or a pin picks up that cart, and a drag from a tag carries it"
    with test_tabs {
  set_time_limit(2m)
  (device, scale) = each((Device.laptop, 1.0), (Device.phone, 1.6))
  beach = huddle_for_points()
  (tab, found) = (open_beach(beach, device), tags(beach, scale))
  for (at, flavor) in found.map(it => (it.at, it.cart.flavor))
      + found.map(it => (it.cart.spot.center(), it.cart.flavor)) {
    drag(tab, device, [in_spots(at)])
    expect headline(tab).starts_with(flavor.label) and saved_beach(tab) == beach
  }

  drag(tab, device, [in_spots(found[1].at), (3.0, 4.0)])
  expect saved_beach(tab) == beach.dropped(:cherry, spot(3, 4))
}
