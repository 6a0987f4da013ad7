// The cart that's been picked up, and its map of winning spots.
import ../rules/forecast { Forecast }
import ../rules/lineup { Cart, Flavor, fewest_carts }
import ./editor
import ./hand

var last_picked = Flavor.blueberry

// The map stays after a cart is dropped, so that there's time to study it.
pub var is_map_shown = true

live lineup = editor.beach.lineup
live crowd = hand.shown.crowd
pub live chosen = if @lineup.has(@last_picked) { @last_picked } else { @lineup.carts[0].flavor }

// This leaves out the draft's lineup, since carrying a cart doesn't change that cart's own map.
pub live forecast = Forecast(@crowd, @lineup, @chosen)

// The map is never out of date: where the cart stands, it names the winner of the count.
tested claim hand.shown.lineup.spot_of(@chosen) is some(spot)
  and @forecast.flavor == @chosen
  and @forecast.winner_at(editor.beach.rule, spot) == hand.shown.winner()

pub fn pick_up(flavor: Flavor) {
  hand.set_tool(:move)
  @last_picked = flavor
  @is_map_shown = true
}

pub fn pick_up_next() {
  at = @lineup.position_of(@chosen) else return
  pick_up(if @is_map_shown { @lineup.carts[(at + 1) % @lineup.carts.size].flavor } else { @chosen })
}

// Moves a cart to the next free spot in a direction, if there is one.
pub fn nudge(flavor: Flavor, across: i8, down: i8) {
  pick_up(flavor)
  var spot = @lineup.spot_of(flavor) else return
  loop {
    spot = spot.shifted(across, down) else return
    if @lineup.moved(flavor, spot) is some(next) { return editor.set_lineup(next) }
  }
}

pub fn hide_map() {
  hand.cancel()
  @is_map_shown = false
}

pub live can_add = @lineup.carts.size < Flavor.all.size
pub live can_remove = @lineup.carts.size > fewest_carts

// The new cart arrives already picked up, so that its map shows where to put it.
pub fn add() {
  flavor = Flavor.all.first_where(each => not @lineup.has(each)) else return
  next = @lineup.added(Cart { flavor, spot: @lineup.parking_spot() }) else return
  editor.set_lineup(next)
  pick_up(flavor)
}

pub fn remove(flavor: Flavor) {
  if @lineup.without(flavor) is some(next) { editor.set_lineup(next) }
}
