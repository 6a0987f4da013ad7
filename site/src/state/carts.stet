// The cart that's been picked up, and its map of winning spots.
import ../rules/forecast { Forecast }
import ../rules/lineup { Flavor }
import ./editor
import ./hand

var last_picked = Flavor.blueberry

// The map stays after a cart is dropped, so that there's time to study it.
pub var is_map_shown = true

live lineup = editor.beach.lineup
live crowd = hand.shown.crowd
pub live chosen = if @lineup.has(@last_picked) { @last_picked } else { @lineup.carts[0].flavor }

// This leaves out the draft's lineup, since carrying a cart doesn't change that cart's own map.
pub live forecast = Forecast(@crowd, @lineup, @chosen)

pub fn pick_up(flavor: Flavor) {
  hand.cancel()
  @last_picked = flavor
  @is_map_shown = true
}

pub fn hide_map() {
  hand.cancel()
  @is_map_shown = false
}
