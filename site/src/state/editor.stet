// The beach that's being worked on, and its history. Every edit goes through `change`.
import extra/undo
import ../rules/beach { Beach }
import ../rules/election { Rule }
import ../rules/lineup { Lineup }
import ../rules/scenes { Scene }
import ./hand

pub var beach = Scene.three_winners.beach()
pub var history = undo.History<Beach>.new(max_steps: 200)

pub fn change(take next: Beach) {
  hand.cancel()
  if next != @beach { @history.record(replace(edit @beach, next)) }
}

pub fn set_rule(rule: Rule) { change(Beach { ..@beach, rule }) }

pub fn set_lineup(lineup: Lineup) { change(Beach { ..@beach, lineup }) }

pub fn go_back() {
  hand.cancel()
  @history.undo(edit @beach)
}

pub fn go_forward() {
  hand.cancel()
  @history.redo(edit @beach)
}
