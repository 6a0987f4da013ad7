// Ice Cream Cart Politics: where on a beach would a cart win a vote?
import widgets/toasts
import widgets/tooltips
import ./state/keys
import ./views/caption { Caption }
import ./views/count { Count }
import ./views/help { Help }
import ./views/masthead { Masthead }
import ./views/rule_picker { RulePicker }
import ./views/scene_picker { SceneTabs, Story }
import ./views/stage { Stage }
import ./views/tools { Tools }
import ./views/transport { Transport }

view Page() {
  <main on.keydown={keys.on_page(event)}>
    <Masthead/>
    <SceneTabs/>
    <Story/>
    <section class="stage" aria-label="Beach">
      <div class="toolbar"><Tools/><Transport/></div>
      <Stage/>
      <Caption/>
    </section>
    <aside>
      <RulePicker/>
      <Count/>
    </aside>
    if keys.is_help_open { <Help/> }
    <tooltips.Tooltips/>
    <toasts.ToastList/>
  </main>
}
