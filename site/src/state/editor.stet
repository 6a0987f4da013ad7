// The scene that's open, its beach and its history. Every edit by hand goes through `change`.
import storage
import extra/undo
import widgets/dialog
import widgets/toasts
import ../rules/beach { Beach }
import ../rules/election { Rule }
import ../rules/lineup { Lineup }
import ../rules/scenes { Scene }
import ./carts
import ./comparison
import ./hand
import ./playback
import ./shelf

pub var scene = shelf.last_scene()
pub var beach = shelf.latest(@scene).beach
pub var history = undo.History<Beach>.new(max_steps: 200)
var has_warned = false

live original = shelf.original(@scene)
pub live is_edited = @beach != @original
pub live is_crowd_edited = @beach.crowd != @original.crowd

pub fn open(next: Scene) {
  if next != @scene { show(next) }
}

pub fn open_link(text: Str) {
  shelf.keep_link(text)
  show(:shared)
  if @is_edited {
    toasts.show("This beach is as you left it. Start the scene over to see it as it was sent.")
  }
}

fn show(next: Scene) {
  hand.cancel()
  @scene = next
  bring_in(shelf.latest(next).beach)
  playback.start_afresh()
  shelf.save_scene(next)
  if @beach.crowd.is_empty() { hand.set_tool(:paint) } else { carts.pick_up(carts.chosen) }
}

// A tab that kept an old beach would save it over the other tab's work, and so would its Undo.
live other_tabs = storage.watch("beach.", on.outside_change: catch_up())

fn catch_up() {
  latest = shelf.latest(@scene)
  if latest.beach == @beach { return }

  // A stroke goes on through a race's moves, and stops that race when it's saved.
  is_just_a_move = latest.is_from_race and latest.beach.crowd == @beach.crowd
  if not (is_just_a_move and hand.is_brushing) { hand.cancel() }
  bring_in(latest.beach)
}

// Puts in a beach from the shelf, and ends all that was about the old one, apart from a gesture.
fn bring_in(take next: Beach) {
  ask_to_start_over.stop()
  comparison.close()
  playback.forget()
  @history.clear()
  @beach = next
}

pub fn change(take next: Beach) {
  hand.cancel()
  if next == @beach { return }
  is_just_the_rule = next.crowd == @beach.crowd and next.lineup == @beach.lineup
  if is_just_the_rule { playback.reopen() } else { playback.forget() }
  @history.record(replace(edit @beach, next))
  save()
}

pub fn set_rule(rule: Rule) { change(Beach { ..@beach, rule }) }

pub fn set_lineup(lineup: Lineup) { change(Beach { ..@beach, lineup }) }

// Undo ends with a change of scene or a reload, so it isn't enough to protect a crowd. A yes is
// about the beach that was asked about, so whatever brings in another has to stop this.
pub action ask_to_start_over() {
  skip if running

  if not @is_crowd_edited { return start_over() }
  hand.cancel()
  playback.pause()
  is_agreed = await dialog.confirm(
    "Start this scene over?",
    detail: "Your painting and erasing in this scene will be lost.",
    accept: "Start over",
    decline: "Keep my crowd",
    is_destructive: true,
  )

  if is_agreed { start_over() }
}

pub fn start_over() {
  change(@original)
  playback.start_afresh()
}

// A whole race is one step to undo.
pub fn follow_race(take next: Beach, is_new_step: Bool = false) {
  before = replace(edit @beach, next)
  if is_new_step { @history.record(before) }
  if not shelf.save_race_move(@scene, @beach) { warn() }
}

pub fn go_back() {
  hand.cancel()
  if @history.undo(edit @beach) { after_jump() }
}

pub fn go_forward() {
  hand.cancel()
  if @history.redo(edit @beach) { after_jump() }
}

fn after_jump() {
  playback.forget()
  save()
}

fn save() {
  if not shelf.save_change_by_hand(@scene, @beach) { warn() }
}

fn warn() {
  if @has_warned { return }
  @has_warned = true
  toasts.show("This browser can't save your changes. Copy a link to keep them.", kind: :warning)
}
