import icons { Icon }
import ../state/editor
import ../state/keys
import ../state/sharing

pub view Masthead() {
  <header class="masthead">
    <span class="logo"><Icon name={icons.ice_cream_cone}/></span>
    <hgroup>
      <h1>"Ice Cream Cart Politics"</h1>
      <p>"Everyone votes for the nearest cart. Where should it stand?"</p>
    </hgroup>
    <div class="actions">
      <Action label="Undo" disabled={not editor.history.can_undo()} on.click={editor.go_back()}>
        <Icon name={icons.undo_2}/>
      </Action>
      <Action label="Redo" disabled={not editor.history.can_redo()} on.click={editor.go_forward()}>
        <Icon name={icons.redo_2}/>
      </Action>
      <Action label="Copy a link" on.click={sharing.copy_link()}><Icon name={icons.link}/></Action>
      <Action label="How it works" on.click={keys.set_help_open(true)}>
        <Icon name={icons.circle_question_mark}/>
      </Action>
    </div>
  </header>
}

view Action(label: Str, children: view(), ...button) {
  <button class="ghost icon" aria-label={label} data-tip={label} ...>children()</button>
}
