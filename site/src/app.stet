// Ice Cream Cart Politics: where on a beach would a cart win a vote?
import widgets/dialog
import widgets/toasts
import widgets/tooltips
import ./state/comparison
import ./state/editor
import ./state/keys
import ./state/playback
import ./state/shelf
import ./views/caption { Caption }
import ./views/comparison_dialog { CompareButton, Comparison }
import ./views/count { Count }
import ./views/help { Help }
import ./views/masthead { Masthead }
import ./views/rule_picker { RulePicker }
import ./views/scene_picker { SceneTabs, Story }
import ./views/second_click { GuardedMain }
import ./views/stage { Stage }
import ./views/tools { Tools }
import ./views/transport { Transport }

// Nothing but a turn, or a trial that's made of turns, can pass a change off as a cart's own move.
claim never uses editor.follow_race except [playback.take_turn, playback.follow_trial]

// A race may not have heard of another window's painting, so only a change by hand saves a crowd.
claim never uses shelf.save_change_by_hand except [editor.change, editor.go_back, editor.go_forward]

// Starting over never takes away painting or erasing without a yes.
claim before editor.start_over() { not editor.is_crowd_edited or dialog.confirm returned true }

view Page() {
  <GuardedMain on.keydown={keys.on_page(event)}>
    <Masthead/>
    <SceneTabs/>
    <Story/>
    <section class="stage" aria-label="Beach">
      <div class="toolbar"><Tools/><Transport/></div>
      <Stage/>
      <Caption/>
    </section>
    <aside>
      <div class="choices"><RulePicker/><CompareButton/></div>
      <Count/>
    </aside>
    if comparison.is_open { <Comparison/> }
    if keys.is_help_open { <Help/> }
    <dialog.ConfirmDialog/>
    <tooltips.Tooltips/>
    <toasts.ToastList/>
  </GuardedMain>
}
