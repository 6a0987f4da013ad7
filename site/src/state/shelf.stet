// What the browser keeps between visits: each scene as it was left, and which one was open.
import page { StorageArea }
import ../rules/beach { Beach }
import ../rules/code
import ../rules/scenes { Scene }

// The code in the latest link, whose beach is the shared scene.
var link = recall("beach.shared")
live linked = code.parse(@link)
pub live has_link = @linked is not none

// What the browser had no room for, which lasts until the page is closed.
var unsaved = Map<Text, Beach>()

pub fn keep_link(text: Str) {
  @link = text
  remember("beach.shared", text)
}

// A scene before any changes.
pub fn original(scene: Scene) -> Beach {
  if scene == :shared and @linked is some(beach) { beach } else { scene.beach() }
}

// A scene as it was left.
pub fn latest(scene: Scene) -> Beach {
  name = key_of(scene)
  @unsaved.get(name) else code.parse(Storage.get(:local, name) else "") else original(scene)
}

// Returns false if the browser has no room.
pub fn save_beach(scene: Scene, beach: Beach) -> Bool {
  name = key_of(scene)
  is_saved = Storage.set(:local, name, code.write(beach))
  if is_saved { _ = @unsaved.swap_remove(name) } else { @unsaved[name] = beach }
  is_saved
}

// Each link has a key of its own, so that opening one can't wipe out the work on another.
fn key_of(scene: Scene) -> Text {
  if scene == :shared { "beach.shared.{@link}" } else { "beach.{scene.name}" }
}

pub fn last_scene() -> Scene { Scene.from_name(recall("scene")) else :three_winners }

pub fn save_scene(scene: Scene) { remember("scene", scene.name) }

// A tab comes back to what it had open, and a new tab starts with what was opened last in any.
fn remember(key: Str, text: Str) {
  for area in [StorageArea.session, StorageArea.local] { _ = Storage.set(area, key, text) }
}

// What a tab starts with is its own from then on.
fn recall(key: Str) -> Text {
  text = Storage.get(:session, key) else Storage.get(:local, key) else ""
  _ = Storage.set(:session, key, text)
  text
}
