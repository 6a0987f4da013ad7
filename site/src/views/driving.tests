// Steps and questions that the page tests share. They work out the picture's layout for themselves.
import test_tabs { BrowserTab, TestColor, becomes_true, css, open_blank_tab, wait }
import ../rules/beach { Beach }
import ../rules/code
import ../rules/election { Rule }
import ../rules/lineup { Flavor }
import ../rules/scenes { Scene }

pub const canvas = "#beach"
pub const restart = "Start this scene over"

// Seven sunbathers lie at the left end, and the carts are on (10, 12), (20, 12) and (30, 12).
pub const small_crowd = "/#beach=020m000300fa01fk02fu3c745k7s449c74a42kas4sbk6ccc"

// The picture is 996 units wide, and the grid's corner is 18 across and 58 down.
pub fn pixel(tab: BrowserTab, column: F64, row: F64) -> (F64, F64) {
  scale = tab.bounding_box(css(canvas)).width / 996.0
  ((18.0 + 24.0 * (column + 0.5)) * scale, (58.0 + 24.0 * (row + 0.5)) * scale)
}

pub fn point(tab: BrowserTab, column: Int, row: Int) {
  (x, y) = pixel(tab, F64(column), F64(row))
  tab.point_at(css(canvas), x, y)
}

pub fn press(tab: BrowserTab, column: Int, row: Int) {
  point(tab, column, row)
  tab.pointer_down()
}

pub fn click(tab: BrowserTab, column: Int, row: Int) {
  press(tab, column, row)
  tab.pointer_up()
}

// The page ignores a press that comes too soon after a click in a dialog.
pub fn click_in_dialog(tab: BrowserTab, target: Str) {
  tab.click(target)
  wait(600ms)
}

pub fn color(tab: BrowserTab, column: F64, row: F64) -> TestColor {
  (x, y) = pixel(tab, column, row)
  tab.color_at(css(canvas), x, y)
}

pub fn is_close(color: TestColor, r: Int, g: Int, b: Int) -> Bool {
  (color.r - r).abs() + (color.g - g).abs() + (color.b - b).abs() <= 12
}

pub fn is_flavor(found: TestColor, flavor: Flavor) -> Bool {
  rgb = "{flavor.color}"[1..].parse_digits(16) else panic("that's no color")
  is_close(found, rgb >> 16, (rgb >> 8) & 255, rgb & 255)
}

pub fn count(tab: BrowserTab) -> List<Text> { tab.texts(css(".count li")) }

pub fn ballots(tab: BrowserTab) -> Int {
  tab.texts(css(".count header small"))[0].cut(' ').0.to_int() else panic("there's no count")
}

pub fn headline(tab: BrowserTab) -> Text { tab.texts(css(".caption strong")).join("") }

pub const opening_count: List<Text> = ["Blueberry 80 votes", "Cherry 66 votes", "Mint 43 votes"]

// All that the page tells in words and controls, for comparing two moments or two tabs. `results`
// is what a running race changes. Its caption, with Rewind, stands for the trails too.
pub data Snapshot {
  choices: List<Text>,
  enabled: List<Text>,
  dialogs: List<Text>,
  ballots: Int,
  results: List<Text>,
}

pub fn snapshot(tab: BrowserTab) -> Snapshot {
  controls: List<Text> = ["Undo", "Redo", "Rewind"]
  Snapshot {
    choices: tab.texts(
      css("[aria-pressed=true], [aria-selected=true], :checked + .about strong, .play")
    ),
    enabled: controls.filter(control => tab.is_enabled(control)),
    dialogs: tab.texts(css("dialog")),
    ballots: ballots(tab),
    results: tab.texts(css(".count, .count li, .caption, .rule:has(:checked)")),
  }
}

pub table Device | width: Int | height: Int | pixel_ratio: F64 | has_touch: Bool {
  laptop         | 1280       | 800         | 1.0              | false
  monitor        | 1920       | 1200        | 1.25             | false
  phone          | 360        | 780         | 3.0              | true
  small_tablet   | 600        | 960         | 2.0              | true
  large_tablet   | 1600       | 1100        | 1.0              | true
  narrow_window  | 500        | 900         | 2.0              | false
  large_phone    | 390        | 844         | 3.0              | true
  small_sideways | 640        | 360         | 1.0              | true
  sideways       | 667        | 375         | 1.0              | true
  large_sideways | 844        | 390         | 1.0              | true
}

// Every frame has to be run, so a low rate makes waiting quick. Tabs in one browser share its
// saves.
pub fn open_on(device: Device, address: Str, browser: Str = "tab") -> BrowserTab {
  tab = open_blank_tab(browser: browser)
  if device.has_touch { tab.add_touch_screen() }
  tab.resize(device.width, device.height, pixel_ratio: device.pixel_ratio)
  tab.visit(address)
  tab.set_frame_rate(5)
  tab
}

pub fn open_scene(scene: Scene, browser: Str = "tab") -> BrowserTab {
  tab = open_on(:laptop, "/", browser: browser)
  tab.click(scene.title)
  tab
}

pub fn open_beach(beach: Beach, device: Device) -> BrowserTab {
  open_on(device, "/#beach={code.write(beach)}")
}

// What's saved of a scene, where a race's move comes before the last change by hand.
pub fn saved_scene(tab: BrowserTab, name: Str) -> Beach? {
  text = try (tab.stored(:local, "beach.{name}.race") else tab.stored(:local, "beach.{name}"))
  code.parse(text) else panic("the save is damaged")
}

pub fn all_saves(tab: BrowserTab) -> List<(Text, Text?)> {
  tab.stored_keys(:local).sorted().map(key => (key, tab.stored(:local, key)))
}

// The beach that `open_beach` opened, as it is now.
pub fn saved_beach(tab: BrowserTab) -> Beach {
  link = tab.stored(:local, "beach.shared") else panic("no link was opened")
  saved_scene(tab, "shared.{link}") else code.parse(link) else panic("the link is damaged")
}

// Presses at the first place and goes by way of the rest, with a finger if the device has no mouse.
pub fn hold(tab: BrowserTab, device: Device, places: [(F64, F64)]) {
  for at, (column, row) in places {
    (x, y) = pixel(tab, column, row)
    if not device.has_touch {
      tab.point_at(css(canvas), x, y)
      if at == 0 { tab.pointer_down() }
    } else if at == 0 {
      tab.finger_down(css(canvas), x, y)
    } else {
      tab.finger_move(css(canvas), x, y)
    }
  }
}

pub fn let_go(tab: BrowserTab, device: Device) {
  if device.has_touch { tab.finger_up() } else { tab.pointer_up() }
}

pub fn drag(tab: BrowserTab, device: Device, places: [(F64, F64)]) {
  hold(tab, device, places)
  let_go(tab, device)
}

// The rest is for comparisons.

pub fn is_comparing(tab: BrowserTab) -> Bool { tab.count(css(".comparison")) > 0 }

pub fn compare(tab: BrowserTab) {
  tab.click("Compare races")
  expect becomes_true(10s, () => tab.count(css(".summary strong")) == 1)
}

pub fn in_heat(rule: Rule, selector: Str) -> Text {
  css(".heat:nth-of-type({Int(rule) + 1}) {selector}")
}

pub fn watch_button(rule: Rule) -> Text { in_heat(rule, "button:first-child") }

pub fn skip_button(rule: Rule) -> Text { in_heat(rule, "button:last-child") }

pub fn click_watch(tab: BrowserTab, rule: Rule) { tab.click(watch_button(rule)) }

pub fn click_skip(tab: BrowserTab, rule: Rule) { click_in_dialog(tab, skip_button(rule)) }

pub fn summary(tab: BrowserTab) -> List<Text> { tab.texts(css(".summary p")) }

// What each race came to, with its lines run together.
pub fn findings(tab: BrowserTab) -> List<Text> {
  Rule.all.map(rule => tab.texts(in_heat(rule, ".findings :is(p, li)")).join(" | "))
}

pub const scatter_findings: List<Text> = [
  "8.6 spots from the middle | A loop of 10 moves, found at move 176. | Cherry wins",
  "8.6 spots from the middle | A loop of 20 moves, found at move 232. | Cherry wins",
  "0.9 spots from the middle | A loop of 6 moves, found at move 20. | Blueberry wins",
]
