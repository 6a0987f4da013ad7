// What the browser keeps between visits: each scene as it was left, and which one was open.
import page { StorageArea }
import ../rules/beach { Beach }
import ../rules/code
import ../rules/scenes { Scene }

// The code in the latest link, whose beach is the shared scene.
var link = recall("beach.shared")
live linked = code.parse(@link)
pub live has_link = @linked is not none

// What the browser had no room for, which lasts until the page is closed.
var unsaved = Map<Text, Beach>()

pub fn keep_link(text: Str) {
  @link = text
  remember("beach.shared", text)
}

// A scene before any changes.
pub fn original(scene: Scene) -> Beach {
  if scene == :shared and @linked is some(beach) { beach } else { scene.beach() }
}

// A scene as it was left.
pub fn latest(scene: Scene) -> Beach {
  after_race(load(key_of(scene)) else original(scene), last_move(scene))
}

// A browser has no lock on its storage, so a race may save a move just after another window has
// saved a new crowd. That's why moves have a key of their own, and such a late one counts for
// nothing.
fn after_race(by_hand: Beach, raced: Beach?) -> Beach {
  claim result.crowd == by_hand.crowd
  claim if raced?.crowd == by_hand.crowd { result == raced } else { result == by_hand }

  if raced is some(beach) and beach.crowd == by_hand.crowd { beach } else { by_hand }
}

// The beach as a race last saved it. A change by hand clears this.
pub fn last_move(scene: Scene) -> Beach? { load(race_key_of(scene)) }

// These two return false if the browser has no room.
pub fn save_move(scene: Scene, beach: Beach) -> Bool { store(race_key_of(scene), beach) }

pub fn save_beach(scene: Scene, beach: Beach) -> Bool {
  race_key = race_key_of(scene)
  if not store(key_of(scene), beach) {
    // The race's move stays saved for a reload, but mustn't come back before then.
    @unsaved[race_key] = beach
    return false
  }

  _ = @unsaved.swap_remove(race_key)
  Storage.set(:local, race_key, none)
}

fn load(name: Str) -> Beach? {
  @unsaved.get(name) else code.parse(try Storage.get(:local, name))
}

fn store(name: Str, beach: Beach) -> Bool {
  is_saved = Storage.set(:local, name, code.write(beach))
  if is_saved { _ = @unsaved.swap_remove(name) } else { @unsaved[name] = beach }
  is_saved
}

// Each link has a key of its own, so that opening one can't wipe out the work on another.
fn key_of(scene: Scene) -> Text {
  if scene == :shared { "beach.shared.{@link}" } else { "beach.{scene.name}" }
}

fn race_key_of(scene: Scene) -> Text { "{key_of(scene)}.race" }

pub fn last_scene() -> Scene { Scene.from_name(recall("scene")) else :three_winners }

pub fn save_scene(scene: Scene) { remember("scene", scene.name) }

// A tab comes back to what it had open, and a new tab starts with what was opened last in any.
fn remember(key: Str, text: Str) {
  for area in [StorageArea.session, StorageArea.local] { _ = Storage.set(area, key, text) }
}

// What a tab starts with is its own from then on.
fn recall(key: Str) -> Text {
  text = Storage.get(:session, key) else Storage.get(:local, key) else ""
  _ = Storage.set(:session, key, text)
  text
}
