// The beach that's being worked on.
import ../rules/election { Rule }
import ../rules/scenes { Scene }

pub var beach = Scene.three_winners.beach()

pub fn set_rule(rule: Rule) { @beach.rule = rule }
