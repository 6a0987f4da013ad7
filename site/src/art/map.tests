// The map's promise, from end to end: the tint that's read off the canvas is what a count by hand
// says, and a cart that's dropped at the edge of the tint wins on one side and loses on the other.
import test_tabs { BrowserTab, wait }
import ../rules/beach { Beach }
import ../rules/by_hand { hand_count }
import ../rules/grid { Point, Spot, squared_distance }
import ../rules/helpers { cart, group, lineup_of, spot }
import ../rules/lineup { Cart }
import ../views/driving { Device, color, count, drag, headline, is_close, open_beach, saved_beach }

with test_tabs

// Nine villages of different sizes, which leave most of the sand in view.
fn villages(rule: Rule) -> Beach {
  crowd = group(3, 4, 4)
    + group(2, 19, 3)
    + group(4, 35, 5)
    + group(2, 6, 13)
    + group(5, 21, 12)
    + group(1, 33, 13)
    + group(4, 5, 21)
    + group(3, 18, 21)
    + group(3, 34, 20)
  lineup = lineup_of([
    cart(:blueberry, 1, 8), cart(:cherry, 12, 23), cart(:mint, 27, 2), cart(:orange, 38, 17),
    cart(:plum, 11, 2), cart(:toffee, 27, 22),
  ])

  Beach { crowd, lineup, rule }
}

fn wins_by_hand(beach: Beach, flavor: Flavor, to: Spot) -> Bool {
  carts =
    beach.lineup.carts.map(it => if it.flavor == flavor { Cart { flavor, spot: to } } else { it })
  hand_count(beach.rule, beach.crowd, carts)[0].1 == flavor.name
}

// This looks beside the spot's center, where a sprinkle doesn't reach.
fn is_tinted(tab: BrowserTab, flavor: Flavor, at: Spot) -> Bool {
  rgb = flavor.bright[1..].parse_digits(16) else panic("that's no color")
  is_close(color(tab, F64(at.column) + 0.28, F64(at.row)), rgb >> 16, (rgb >> 8) & 255, rgb & 255)
}

// Whether a spot is clear of towels, the middle's label, the carts and their trails since `start`.
fn is_in_view(beach: Beach, start: Beach, at: Spot) -> Bool {
  middle = Point {
    x: beach.crowd.sum(it => Int(it.x)) / beach.crowd.size,
    y: beach.crowd.sum(it => Int(it.y)) / beach.crowd.size,
  }

  beach.crowd.all(sunbather => squared_distance(sunbather, at.center()) > 22 * 22)
    and squared_distance(middle, at.center()) > 48 * 48
    and (beach.lineup.carts + start.lineup.carts).all(
      it => squared_distance(it.spot.center(), at.center()) > 84 * 84
    )
}

// Each pair is a winning spot and a losing one beside it, both in view.
fn edges(beach: Beach, start: Beach, flavor: Flavor) -> List<(Spot, Spot)> {
  wins = all_spots.map(at => wins_by_hand(beach, flavor, at))
  sides: [(i8, i8)] = [(-1, 0), (1, 0), (0, -1), (0, 1)]
  var found = List<(Spot, Spot)>()
  for at in all_spots {
    if not (wins[at.index()] and is_in_view(beach, start, at)) { continue }
    for (across, down) in sides {
      next = at.shifted(across, down) else continue
      if not wins[next.index()] and is_in_view(beach, start, next) { found.push((at, next)) }
    }
  }

  found
}

fn place(at: Spot) -> (F64, F64) { (F64(at.column), F64(at.row)) }

// The cart has to be picked up already, since picking it up could refresh a stale map.
fn expect_a_true_map(tab: BrowserTab, device: Device, flavor: Flavor, start: Beach) {
  beach = saved_beach(tab)
  pairs = edges(beach, start, flavor)
  expect pairs.size >= 4
  for at in 0..pairs.size by pairs.size.ceil_div(12) {
    expect is_tinted(tab, flavor, pairs[at].0) and not is_tinted(tab, flavor, pairs[at].1)
  }

  free = all_spots.filter(at => beach.lineup.carts.all(it => it.flavor == flavor or it.spot != at))
  total = free.count(at => wins_by_hand(beach, flavor, at))
  expect headline(tab) == "{flavor.label} would win from {total} of the 1,000 spots."

  (winning, losing) = pairs[pairs.size / 2]
  home = beach.lineup.spot_of(flavor) else panic("that cart isn't out")
  drag(tab, device, [place(home), place(winning)])
  expect saved_beach(tab) == beach.dropped(flavor, winning)
  expect count(tab)[0].starts_with(flavor.label)
  drag(tab, device, [place(winning), place(losing)])
  expect saved_beach(tab) == beach.dropped(flavor, losing)
  expect not count(tab)[0].starts_with(flavor.label)
}

test "each cart's map keeps its promise, under each rule and on each screen" {
  set_time_limit(5m)
  (flavor, rule, device) = each(
    (Flavor.blueberry, Rule.single, Device.phone),
    (Flavor.cherry, Rule.runoff, Device.phone),
    (Flavor.mint, Rule.points, Device.phone),
    (Flavor.orange, Rule.single, Device.monitor),
    (Flavor.plum, Rule.runoff, Device.monitor),
    (Flavor.toffee, Rule.points, Device.laptop),
  )
  tab = open_beach(villages(rule), device)
  tab.click("Pick up {flavor.label}")
  if flavor == :blueberry { tab.click("Pick up Blueberry") }
  expect_a_true_map(tab, device, flavor, villages(rule))
}

type Change = paint | erase | undo | redo | play | send_home | new_rule | resize

fn make(tab: BrowserTab, change: Change) {
  match change {
    :paint | :erase => {
      tab.click(if change == :paint { "Paint" } else { "Erase" })
      drag(tab, :laptop, [(21.0, 12.0), (23.0, 12.0)])
      tab.click("Pick up Mint")
    }
    :undo | :redo => {
      drag(tab, :laptop, [(12.0, 23.0), (20.0, 15.0)])
      if change == :redo { tab.click("Undo") }
      tab.click("Pick up Mint")
      tab.click(if change == :undo { "Undo" } else { "Redo" })
    }
    :play => {
      tab.click("Play")
      tab.click("Pick up Mint")
      wait(1s)
      tab.click("Pause")
      wait(1s)
    }
    :send_home => tab.click("Send Cherry home")
    :new_rule => tab.click("Points for rankings")
    :resize => tab.resize(700, 900)
  }
}

test "the map keeps its promise straight after any change" {
  set_time_limit(5m)
  change = each(Change.all)
  start = villages(:single)
  tab = open_beach(start, :laptop)
  tab.click("Pick up Mint")
  make(tab, change)
  expect (saved_beach(tab) == start) == (change is :undo | :resize)
  expect_a_true_map(tab, :laptop, :mint, start)
}
