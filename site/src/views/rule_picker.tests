import test_tabs { BrowserTab, TestColor, css, open_tab }
import ./driving { Device, is_close, open_on }

with test_tabs

fn thumbnail_color(tab: BrowserTab, rule: Int, column: Int, row: Int) -> TestColor {
  target = css(".rule:nth-of-type({rule}) canvas")
  scale = tab.bounding_box(target).width / 40.0
  tab.color_at(target, (F64(column) + 0.5) * scale, (F64(row) + 0.5) * scale)
}

test "each rule has its own map for the cart that was picked up last" {
  tab = open_tab("/")
  expect tab.texts(css(".thumbnail")) == ["389 spots", "201 spots", "22 spots"]
  expect is_close(thumbnail_color(tab, 1, 4, 13), 0x8f, 0xb6, 0xfb)
  expect is_close(thumbnail_color(tab, 3, 4, 13), 0xe0, 0xf0, 0xd6)

  tab.click("Pick up Mint")
  expect tab.is_visible("Mint's winning spots")
  expect tab.texts(css(".thumbnail")) == ["0 spots", "1 spot", "398 spots"]
  expect is_close(thumbnail_color(tab, 3, 20, 14), 0x6d, 0xda, 0xb4)
}

test "no label covers any of its small map" {
  tab = open_on(each(Device.laptop, Device.phone), "/")
  (maps, labels) =
    (tab.bounding_boxes(css(".thumbnail canvas")), tab.bounding_boxes(css(".thumbnail small")))
  expect maps.size == 3 and labels.size == 3
  expect labels.all(label => maps.all(map => not label.overlaps(map)))
}
