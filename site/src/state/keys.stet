// Everything that the pointer can do, from the keyboard.
import widgets/shortcuts { Command }
import ../rules/election { Rule }
import ../words
import ./carts
import ./comparison
import ./editor
import ./hand { Tool }
import ./playback

pub type Order =
  | play
  | step
  | rewind
  | compare
  | next_cart
  | tool(Tool)
  | rule(Rule)
  | let_go
  | undo
  | redo
  | help

pub const commands: List<Command<Order>> = [
  Command { id: :play, label: "Play or pause", keys: "p" },
  Command { id: :step, label: "One move", keys: "n" },
  Command { id: :rewind, label: "Rewind", keys: "r" },
  Command { id: :compare, label: "Compare races", keys: "v" },
  Command { id: :next_cart, label: "Pick up the next cart", keys: "c" },
  Command { id: :let_go, label: "Let go, or hide the map", keys: "escape" },
  Command { id: :tool(:move), label: "Move carts", keys: "m" },
  Command { id: :tool(:paint), label: "Paint", keys: "b" },
  Command { id: :tool(:erase), label: "Erase", keys: "e" },
  Command { id: :tool(:ask), label: "Ask", keys: "a" },
  Command { id: :rule(:single), label: words.rule_title(:single), keys: "1" },
  Command { id: :rule(:runoff), label: words.rule_title(:runoff), keys: "2" },
  Command { id: :rule(:points), label: words.rule_title(:points), keys: "3" },
  Command { id: :undo, label: "Undo", keys: "mod+z" },
  Command { id: :redo, label: "Redo", keys: "mod+shift+z" },
  Command { id: :help, label: "How it works", keys: "?" },
]

var listener = shortcuts.Listener()
pub var is_help_open = false

pub fn set_help_open(is_open: Bool) {
  hand.cancel()
  @is_help_open = is_open
}

pub fn on_page(event: KeyEvent) {
  order = @listener.press(event, commands) else return
  match order {
    :play => playback.toggle()
    :step => playback.step()
    :rewind => playback.rewind()
    :compare => comparison.open()
    :next_cart => carts.pick_up_next()
    :tool(tool) => hand.set_tool(tool)
    :rule(rule) => editor.set_rule(rule)
    :let_go => if hand.is_busy { hand.cancel() } else { carts.hide_map() }
    :undo => editor.go_back()
    :redo => editor.go_forward()
    :help => set_help_open(true)
  }
}

// The arrows move the cart that's picked up, or else the brush, and Enter uses the brush.
pub fn on_beach(event: KeyEvent) {
  if event.key == "Enter" { return hand.use_in_place() }
  (across, down) = direction(event) else return
  event.prevent_default()
  if hand.tool == :move {
    carts.nudge(carts.chosen, across, down)
  } else {
    hand.nudge(across, down)
  }
}

pub fn direction(event: KeyEvent) -> (i8, i8)? {
  if event.alt or event.ctrl or event.meta { return none }
  match event.key {
    "ArrowLeft" => (-1, 0)
    "ArrowRight" => (1, 0)
    "ArrowUp" => (0, -1)
    "ArrowDown" => (0, 1)
    else => none
  }
}
