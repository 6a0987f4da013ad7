// What the browser keeps between visits: each scene as it was left, and which one was open.
import page { StorageArea }
import ../rules/beach { Beach }
import ../rules/code
import ../rules/scenes { Scene }

// The code in the latest link, whose beach is the shared scene.
var link = read_tab_choice("beach.shared")
live linked = code.parse(@link)
pub live has_link = @linked is not none

// What each key would hold if the browser had had room, which lasts until the page is closed. A key
// that would have been cleared holds none.
var unsaved = Map<Text, Beach?>()

// A scene as it was left, and whether a race's move or a change by hand left it so.
pub data Saved { beach: Beach, is_from_race: Bool }

pub fn keep_link(text: Str) {
  @link = text
  write_tab_choice("beach.shared", text)
}

// A scene before any changes.
pub fn original(scene: Scene) -> Beach {
  if scene == :shared and @linked is some(beach) { beach } else { scene.beach() }
}

pub fn latest(scene: Scene) -> Saved {
  after_race(read_beach(key_of(scene)) else original(scene), read_beach(race_key_of(scene)))
}

// A browser has no lock on its storage, so a race may save a move just after another window has
// saved a new crowd. That's why moves have a key of their own, and such a late one counts for
// nothing.
fn after_race(by_hand: Beach, raced: Beach?) -> Saved {
  claim result.beach.crowd == by_hand.crowd
  claim result.is_from_race == (raced?.crowd == by_hand.crowd)
  claim if result.is_from_race { result.beach == raced } else { result.beach == by_hand }

  if raced is some(beach) and beach.crowd == by_hand.crowd {
    Saved { beach, is_from_race: true }
  } else {
    Saved { beach: by_hand, is_from_race: false }
  }
}

// Returns false if the browser has no room.
pub fn save_race_move(scene: Scene, beach: Beach) -> Bool { write_beach(race_key_of(scene), beach) }

// This clears the race's move too. If there's no room it returns false, and the move is cleared
// only for this page, so that a reload still finds the last beach that could be saved.
pub fn save_change_by_hand(scene: Scene, beach: Beach) -> Bool {
  if write_beach(key_of(scene), beach) { return write_beach(race_key_of(scene), none) }
  @unsaved[race_key_of(scene)] = none
  false
}

// Every tab shares the same beaches.
fn read_beach(key: Str) -> Beach? {
  if @unsaved.get(key) is some(kept) { return kept }
  code.parse(try Storage.get(:local, key))
}

fn write_beach(key: Str, beach: read Beach?) -> Bool {
  is_saved = Storage.set(:local, key, beach.map(it => code.write(it)))
  if is_saved { _ = @unsaved.swap_remove(key) } else { @unsaved[key] = beach }
  is_saved
}

// Each link has a key of its own, so that opening one can't wipe out the work on another.
fn key_of(scene: Scene) -> Text {
  if scene == :shared { "beach.shared.{@link}" } else { "beach.{scene.name}" }
}

fn race_key_of(scene: Scene) -> Text { "{key_of(scene)}.race" }

pub fn last_scene() -> Scene {
  Scene.from_name(read_tab_choice("scene")) else :three_winners
}

pub fn save_scene(scene: Scene) { write_tab_choice("scene", scene.name) }

// Each tab has its own choice of scene and link. It comes back to what it had open, and a new tab
// starts with what was opened last in any.
fn write_tab_choice(key: Str, text: Str) {
  for area in [StorageArea.session, StorageArea.local] { _ = Storage.set(area, key, text) }
}

// What a tab starts with is its own from then on.
fn read_tab_choice(key: Str) -> Text {
  text = Storage.get(:session, key) else Storage.get(:local, key) else ""
  _ = Storage.set(:session, key, text)
  text
}
