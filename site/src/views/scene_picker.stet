// A tab for each scene, and the story of the one that's open.
import icons { Icon }
import widgets/tabs
import ../rules/scenes { Scene }
import ../state/editor
import ../state/shelf

pub view SceneTabs() {
  live offered = Scene.all.filter(scene => scene != :shared or shelf.has_link)

  <tabs.Tabs
    id="scenes"
    class="scenes"
    aria-label="Scenes"
    items={@offered}
    selected={editor.scene}
    on.select={editor.open(value)}
  >
    view label(scene) { {scene.title} }
  </tabs.Tabs>
}

pub view Story() {
  <tabs.Panel id="scenes" class="story">
    <p>{editor.scene.story()}</p>
    <button class="link" disabled={not editor.is_edited} on.click={editor.ask_to_start_over()}>
      <Icon name={icons.rotate_ccw}/>"Start this scene over"
    </button>
  </tabs.Panel>
}
