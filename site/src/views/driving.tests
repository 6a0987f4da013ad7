// Steps and questions that the page tests share. They work out the picture's layout for themselves.
import test_tabs { BrowserTab, TestColor, css }

pub const canvas = "#beach"

// The picture is 996 units wide, and the grid's corner is 18 across and 58 down.
pub fn pixel(tab: BrowserTab, column: F64, row: F64) -> (F64, F64) {
  scale = tab.bounding_box(css(canvas)).width / 996.0
  ((18.0 + 24.0 * (column + 0.5)) * scale, (58.0 + 24.0 * (row + 0.5)) * scale)
}

pub fn point(tab: BrowserTab, column: Int, row: Int) {
  (x, y) = pixel(tab, F64(column), F64(row))
  tab.point_at(css(canvas), x, y)
}

pub fn press(tab: BrowserTab, column: Int, row: Int) {
  point(tab, column, row)
  tab.pointer_down()
}

pub fn click(tab: BrowserTab, column: Int, row: Int) {
  press(tab, column, row)
  tab.pointer_up()
}

pub fn color(tab: BrowserTab, column: F64, row: F64) -> TestColor {
  (x, y) = pixel(tab, column, row)
  tab.color_at(css(canvas), x, y)
}

pub fn is_close(color: TestColor, r: Int, g: Int, b: Int) -> Bool {
  (color.r - r).abs() + (color.g - g).abs() + (color.b - b).abs() <= 12
}

pub fn count(tab: BrowserTab) -> List<Text> { tab.texts(css(".count li")) }

pub fn headline(tab: BrowserTab) -> Text { tab.texts(css(".caption strong")).join("") }

pub const opening_count: List<Text> = ["Blueberry 80 votes", "Cherry 66 votes", "Mint 43 votes"]
