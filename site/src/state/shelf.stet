// What the browser keeps between visits: each scene as it was left, and which one was open.
import ../rules/beach { Beach }
import ../rules/code
import ../rules/scenes { Scene }

pub fn saved_beach(scene: Scene) -> Beach? {
  code.parse(try Storage.get(:local, "beach.{scene.name}"))
}

// Returns false if the browser has no room.
pub fn save_beach(scene: Scene, beach: Beach) -> Bool {
  Storage.set(:local, "beach.{scene.name}", code.write(beach))
}

pub fn last_scene() -> Scene {
  Scene.from_name(Storage.get(:local, "scene") else "") else :three_winners
}

pub fn save_scene(scene: Scene) { _ = Storage.set(:local, "scene", scene.name) }
