// Where a cart comes down, for drags that are too short or too near an edge to be obvious.
import test_tabs { BrowserTab }
import ../rules/helpers { cart, group, lineup_of, spot }
import ../rules/grid { Spot }
import ../views/driving { Device, count, drag, open_beach, saved_beach }

with test_tabs

// Mint stands beside Cherry, and wins the only sunbather if it goes up by one spot.
fn open_neighbors(device: Device) -> BrowserTab {
  lineup = lineup_of([cart(:cherry, 10, 10), cart(:mint, 11, 10)])
  open_beach(Beach { crowd: group(1, 10, 2), lineup, rule: :single }, device)
}

fn mint(tab: BrowserTab) -> Spot? { saved_beach(tab).lineup.spot_of(:mint) }

const mint_wins: List<Text> = ["Mint 1 vote", "Cherry 0 votes"]

test "a drag of just over half a spot reaches the next one, and wins there" {
  set_time_limit(2m)
  device = each(Device.laptop, Device.phone)
  tab = open_neighbors(device)
  drag(tab, device, [(11.0, 10.0), (11.0, 9.4)])
  expect mint(tab) == spot(11, 9) and count(tab) == mint_wins
}

test "a shake across the edge of a spot is only a click, and a little more is a drag" {
  set_time_limit(2m)
  device = each(Device.laptop, Device.phone)
  tab = open_neighbors(device)
  drag(tab, device, [(11.0, 9.65), (11.0, 9.35)])
  expect mint(tab) == spot(11, 10) and tab.is_disabled("Undo")
  drag(tab, device, [(11.0, 9.65), (11.0, 9.1)])
  expect mint(tab) == spot(11, 9) and count(tab) == mint_wins
}

test "a drag that comes back to where it began is still a drag, even by way of a rival" {
  set_time_limit(2m)
  tab = open_neighbors(:laptop)
  drag(tab, :laptop, [(10.7, 9.6), (each(12.0, 10.0), 10.0), (10.7, 9.35)])
  expect mint(tab) == spot(11, 9) and count(tab) == mint_wins
}

test "a cart comes down on the spot under the pointer, right up to that spot's corners" {
  set_time_limit(2m)
  device = each(Device.laptop, Device.monitor, Device.phone)
  tab = open_neighbors(device)
  var from = (11.0, 10.0)
  for (column, row, off_center) in [(1, 1, -0.4), (38, 23, -0.4), (1, 1, 0.4), (38, 23, 0.4)] {
    drag(tab, device, [from, (F64(column) + off_center, F64(row) + off_center)])
    expect mint(tab) == spot(column, row)
    from = (F64(column), F64(row))
  }
}
