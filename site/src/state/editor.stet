// The beach that's being worked on, and its history. Every edit by hand goes through `change`.
import extra/undo
import ../rules/beach { Beach }
import ../rules/election { Rule }
import ../rules/lineup { Lineup }
import ../rules/scenes { Scene }
import ./hand
import ./playback

pub var beach = Scene.three_winners.beach()
pub var history = undo.History<Beach>.new(max_steps: 200)

pub fn change(take next: Beach) {
  hand.cancel()
  if next == @beach { return }
  if Beach { ..copy next, rule: @beach.rule } == @beach { playback.reopen() } else { playback.forget() }
  @history.record(replace(edit @beach, next))
}

// A whole race is one step to undo.
pub fn follow_race(take next: Beach, is_first_move: Bool = false) {
  before = replace(edit @beach, next)
  if is_first_move { @history.record(before) }
}

pub fn set_rule(rule: Rule) { change(Beach { ..@beach, rule }) }

pub fn set_lineup(lineup: Lineup) { change(Beach { ..@beach, lineup }) }

pub fn go_back() {
  hand.cancel()
  if @history.undo(edit @beach) { playback.forget() }
}

pub fn go_forward() {
  hand.cancel()
  if @history.redo(edit @beach) { playback.forget() }
}
