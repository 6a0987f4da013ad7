// Nothing that someone makes on a beach is lost, whatever they do next.
import random { Rng }
import test_tabs { BrowserTab, css, open_blank_tab, open_tab, wait }
import ../rules/election { Rule }
import ../rules/helpers { cart, group, lineup_of }
import ../views/driving {
  ballots, canvas, click, click_skip, click_watch, compare, count, open_on, open_scene,
  opening_count, press, restart,
}

with test_tabs

// All the sunbathers on this link's beach vote for Cherry.
fn link_with(sunbathers: Size) -> Text {
  lineup = lineup_of([cart(:cherry, 5, 5), cart(:mint, 20, 12), cart(:plum, 35, 20)])
  "/#beach={code.write(Beach { crowd: group(sunbathers, 3, 3), lineup, rule: :single })}"
}

test "changes to a link's beach are still there when the link is opened again" {
  set_time_limit(2m)
  tab = open_tab(link_with(2))
  tab.click("Send Cherry home")
  tab.close()
  if each(false, true) { open_tab(link_with(3)).close() }
  expect count(open_tab(link_with(2))) == ["Mint 2 votes", "Plum 0 votes"]
}

test "a link's beach says when it has been changed, and can be put back as it was sent" {
  set_time_limit(2m)
  tab = open_tab(link_with(2))
  expect tab.count(css(".toast")) == 0 and tab.is_disabled(restart)
  tab.click("Send Cherry home")
  tab.visit(link_with(2))
  expect tab.count(css(".toast"), showing: "as you left it") == 1
  tab.click(restart)
  expect count(tab) == ["Cherry 2 votes", "Mint 0 votes", "Plum 0 votes"]
}

test "a tab that was left open doesn't wipe out what was done in another" {
  set_time_limit(2m)
  (forgotten, busy) = (open_tab("/"), open_tab("/"))
  busy.click("Send Mint home")
  busy.close()
  forgotten.click("Points for rankings")
  forgotten.reload()
  expect count(forgotten) == ["Cherry 96 points", "Blueberry 93 points"]
}

test "a hidden tab has caught up when it's shown again" {
  set_time_limit(2m)
  (away, busy) = (open_tab("/"), open_tab("/"))
  away.hide()
  busy.click("Send Mint home")
  away.show()
  expect count(away) == ["Cherry 96 votes", "Blueberry 93 votes"]
}

test "another tab's change ends a drag or a race here, and can't be undone from here" {
  set_time_limit(2m)
  (tab, other) = (open_on(:laptop, "/"), open_tab("/"))
  is_racing = each(false, true)
  tab.click(if is_racing { "Play" } else { "Add a cart" })
  if not is_racing { press(tab, 39, 0) }
  other.click(restart)
  if not is_racing { tab.pointer_up() }
  wait(1s)
  expect count(tab) == opening_count and count(other) == opening_count
  expect tab.is_disabled("Undo") and tab.is_disabled("Rewind") and tab.is_visible("Play")
}

test "a change to another scene leaves a race here running" {
  set_time_limit(2m)
  (tab, other) = (open_on(:laptop, "/"), open_tab("/"))
  other.click("The spoiler")
  tab.click("Play")
  other.click("Send Orange home")
  expect tab.is_visible("Pause") and tab.is_enabled("Undo")
}

test "a browser that can't save still has a scene's changes after a look at another" {
  set_time_limit(2m)
  tab = open_tab("/")
  tab.set_storage_full(true)
  tab.click("Send Mint home")
  tab.click("The spoiler")
  tab.click("Three winners")
  expect count(tab) == ["Cherry 96 votes", "Blueberry 93 votes"]
}

// A place is a scene's title or a link.
data Visit { tab: BrowserTab, place: Text }
type Step = paint | go_to(Text) | reload

fn draw_step(edit rng: Rng) -> Step {
  places: List<Text> = ["Three winners", "Your beach", link_with(2), link_with(3)]
  match rng.below(8) {
    0..=2 => :paint
    3..=6 => :go_to(places[rng.below(places.size)])
    else => :reload
  }
}

// `left` has the count at each place, as it was last changed.
fn follow(edit visit: Visit, step: Step, edit left: Map<Text, List<Text>>) {
  tab = visit.tab
  match step {
    :paint => {
      // A dab lays no towel where it's crowded, so the brush goes on until it finds room.
      tab.press_in(css(canvas), "b")
      for _ in 0..10 {
        for key in ["left", "enter"] { tab.press(key) }
        if count(tab) != left[visit.place] { break }
      }

      expect count(tab) != left[visit.place]
      left[visit.place] = count(tab)
    }
    :go_to(place) => {
      if place.starts_with("/") { tab.visit(place) } else { tab.click(place) }
      visit.place = place
    }
    :reload => tab.reload()
  }
}

fn first_counts() -> Map<Text, List<Text>> {
  var left = Map<Text, List<Text>>()
  left["Three winners"] = opening_count
  left["Your beach"] = ["Blueberry 0 votes", "Cherry 0 votes", "Mint 0 votes"]
  for size in [2, 3] {
    left[link_with(size)] = ["Cherry {size} votes", "Mint 0 votes", "Plum 0 votes"]
  }

  left
}

test "after any steps in two tabs, each scene and each link's beach is as it was last left" {
  set_time_limit(5m)
  var rng = random.new(each(1..=3)), left = first_counts()
  var visits = List.filled_by(2, _ => Visit { tab: open_tab("/"), place: "Three winners" })
  for _ in 0..30 {
    follow(edit visits[rng.below(2)], draw_step(edit rng), edit left)
    for visit in visits { expect count(visit.tab) == left[visit.place] }
  }
}

// Unsaved work can't outlast a reload, so in place of one the storage fills up or is freed.
test "while the page is open, nothing is lost, whether or not the browser can save" {
  set_time_limit(5m)
  var rng = random.new(each(4..=5)), left = first_counts(), is_full = true
  var visit = Visit { tab: open_tab("/"), place: "Three winners" }
  for _ in 0..30 {
    visit.tab.set_storage_full(is_full)
    step = draw_step(edit rng)
    if step == :reload { is_full = not is_full } else { follow(edit visit, step, edit left) }
    expect count(visit.tab) == left[visit.place]
  }
}

test "a stroke of a whole second outlasts a race in another window, and stops it" {
  set_time_limit(2m)
  (racer, painter) = (open_scene(:chase), open_scene(:chase))
  racer.click("Play")
  painter.click("Paint")
  press(painter, 20, 12)
  wait(1s)
  painter.pointer_up()
  painted = count(painter)
  wait(1s)
  expect ballots(painter) > 180 and count(painter) == painted and count(racer) == painted
  expect racer.is_visible("Play")
  painter.click("Undo")
  expect ballots(painter) == 180 and count(racer) == count(painter)
  painter.click("Redo")
  painter.reload()
  expect count(painter) == painted and count(racer) == painted
}

// A real window learns of another's save only when it's next idle, so two saves can cross. These
// windows are in browsers of their own, and learn nothing until `exchange`.
data Windows { racer: BrowserTab, painter: BrowserTab, agreed: Map<Text, Text> }

fn saves(tab: BrowserTab) -> Map<Text, Text> {
  keys = tab.stored_keys(:local).filter(key => key.starts_with("beach."))
  Map.of(keys, key => (key, tab.stored(:local, key) else ""))
}

fn changed_keys(from: Map<Text, Text>, to: Map<Text, Text>) -> List<Text> {
  to.keys().filter(key => from.get(key) != to.get(key)) + from.keys().filter(key => not to.has(key))
}

// Where both windows have written a key, the later one's write stands.
fn Windows.exchange(edit self, is_racer_later: Bool = true) {
  before = copy @agreed
  for tab in if is_racer_later { [@painter, @racer] } else { [@racer, @painter] } {
    written = saves(tab)
    for key in changed_keys(before, written) {
      if written.get(key) is some(text) {
        @agreed[key] = text
      } else {
        _ = @agreed.swap_remove(key)
      }
    }
  }

  for tab in [@racer, @painter] {
    for key in changed_keys(saves(tab), @agreed) { tab.store(:local, key, @agreed.get(key)) }
  }
}

test "a click's sunbathers stay, even if another window's move is saved just after them" {
  set_time_limit(2m)
  (racer, painter) = (open_scene(:chase, browser: "racer"), open_scene(:chase, browser: "painter"))
  var windows = Windows { racer, painter, agreed: saves(racer) }
  for control in [each("Small steps", "Leaps"), "Play"] { racer.click(control) }
  windows.exchange()
  painter.click("Paint")
  click(painter, 20, 12)
  painted = count(painter)
  wait(600ms)
  windows.exchange()
  expect ballots(painter) > 180 and count(painter) == painted and count(racer) == painted
  expect racer.is_visible("Play") and painter.is_enabled("Undo")
}

// Each of the ways in which carts move by themselves.
fn go_on_racing(tab: BrowserTab, edit dice: Rng) {
  match dice.below(6) {
    0..=2 => if tab.is_visible("Play") { tab.press("p") } else { wait(400ms) }
    3 => tab.press("n")
    way => {
      compare(tab)
      rule = Rule.all[dice.below(3)]
      if way == 4 { click_skip(tab, rule) } else { click_watch(tab, rule) }
      wait(600ms)
    }
  }
}

test "however a race's saves fall among another window's strokes, every stroke is kept" {
  set_time_limit(5m)
  var dice = random.new(each(1..=3))
  racer = open_on(:laptop, link_with(2), browser: "racer")
  painter = open_on(:laptop, link_with(2), browser: "painter")
  var windows = Windows { racer, painter, agreed: saves(racer) }
  for round in 0..4 {
    // The eraser goes where the brush has just been.
    before = ballots(painter)
    painter.click(if round % 2 == 0 { "Paint" } else { "Erase" })
    press(painter, 10 + 10 * (round / 2), 15)
    for _ in 0..dice.below(3) {
      go_on_racing(racer, edit dice)
      if dice.below(3) > 0 { windows.exchange() }
    }

    painter.pointer_up()
    left = count(painter)
    expect ballots(painter) != before
    if dice.below(3) > 0 { go_on_racing(racer, edit dice) }
    windows.exchange(is_racer_later: dice.below(3) > 0)
    expect count(painter) == left and count(racer) == left and racer.is_visible("Play")
    painter.click("Undo")
    expect ballots(painter) == before
    painter.click("Redo")
    windows.exchange()
    [racer, painter][round % 2].reload()
    expect count(painter) == left and count(racer) == left
  }
}

test "a change by hand in another window still throws away a stroke, even in mid-race" {
  set_time_limit(2m)
  (racer, painter) = (open_scene(:chase), open_scene(:chase))
  painter.click("Paint")
  racer.click("One move")
  press(painter, 20, 12)
  racer.click(each("Rewind", "Undo", "Runoff", "Send Mint home"))
  painter.pointer_up()
  expect ballots(painter) == 180 and count(painter) == count(racer)
}

test "a race's moves are kept, and so is a change by hand after them, even with no room to save" {
  set_time_limit(2m)
  tab = open_scene(:chase)
  tab.click("One move")
  moved = count(tab)
  tab.reload()
  expect count(tab) == moved and tab.is_enabled(restart)
  tab.set_storage_full(each(false, true))
  for control in ["Send Mint home", "One move", "Runoff"] {
    tab.click(control)
    left = count(tab)
    for scene in ["The spoiler", "The endless chase"] { tab.click(scene) }
    expect count(tab) == left
  }
}

test "a race's saved move counts only while its crowd is the one that was saved by hand" {
  set_time_limit(2m)
  (by_hand, first, second) = each(
    ("0208000200fa01fk3c9c", "Cherry 1 vote", "Blueberry 0 votes"),
    ("020a000200fa01fk3c9cs49c", "Blueberry 1 vote", "Cherry 1 vote"),
  )
  tab = open_blank_tab()
  tab.store(:local, "scene", "own")
  tab.store(:local, "beach.own", by_hand)
  tab.store(:local, "beach.own.race", "0208000200fa01f93c9c")
  tab.visit("/")
  expect count(tab) == [first, second]
}

test "a change with no room to save lasts until a reload, which brings back the race's move" {
  set_time_limit(2m)
  tab = open_on(:laptop, "/")
  tab.click("One move")
  tab.set_storage_full(true)
  for control in ["Send Mint home", "The spoiler", "Three winners"] { tab.click(control) }
  expect count(tab) == ["Cherry 103 votes", "Blueberry 86 votes"]
  tab.reload()
  expect count(tab) == ["Blueberry 80 votes", "Cherry 69 votes", "Mint 40 votes"]
}

test "a link that opens in the middle of a stroke throws it away, and neither beach gets it" {
  set_time_limit(2m)
  tab = open_on(:laptop, "/")
  tab.click("Paint")
  press(tab, 14, 20)
  expect ballots(tab) > 189
  tab.visit("/#beach=0208000200fa01fk3c9c")
  wait(200ms)
  tab.pointer_up()
  expect ballots(tab) == 1
  tab.click("Three winners")
  expect ballots(tab) == 189
}
