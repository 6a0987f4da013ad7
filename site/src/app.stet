// Ice Cream Cart Politics: where on a beach would a cart win a vote?
import icons { Icon }
import widgets/tooltips
import ./state/editor
import ./views/caption { Caption }
import ./views/count { Count }
import ./views/rule_picker { RulePicker }
import ./views/stage { Stage }
import ./views/tools { Tools }
import ./views/transport { Transport }

view Page() {
  <main>
    <header class="masthead">
      <span class="logo"><Icon name={icons.ice_cream_cone}/></span>
      <hgroup>
        <h1>"Ice Cream Cart Politics"</h1>
        <p>"Everyone votes for the nearest cart. Where should a cart stand to win?"</p>
      </hgroup>
      <button
        class="ghost icon"
        aria-label="Undo"
        data-tip="Undo"
        disabled={not editor.history.can_undo()}
        on.click={editor.go_back()}
      >
        <Icon name={icons.undo_2}/>
      </button>
      <button
        class="ghost icon"
        aria-label="Redo"
        data-tip="Redo"
        disabled={not editor.history.can_redo()}
        on.click={editor.go_forward()}
      >
        <Icon name={icons.redo_2}/>
      </button>
    </header>
    <section class="stage" aria-label="Beach">
      <div class="toolbar"><Tools/><Transport/></div><Stage/><Caption/>
    </section>
    <aside>
      <RulePicker/>
      <Count/>
    </aside>
    <tooltips.Tooltips/>
  </main>
}
