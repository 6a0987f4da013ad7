// The first click of a double click can close a dialog, and the second would then land on whatever
// lay behind it. So for a moment after a click in a dialog, the page behind it takes no press.
import browser

const double_click_milliseconds = 500.0

// This is the event's own time, since a busy page may hear of a press long after it was made.
var last_in_dialog: F64? = none

// What the latest press was, when it began.
var was_in_dialog = false
var was_too_soon = false

// Whatever acts as soon as it's pressed has to ask this. `guard` covers all that waits for a click.
pub fn is_too_soon(time_stamp: F64) -> Bool {
  @last_in_dialog is some(last) and time_stamp - last <= double_click_milliseconds
}

pub fn press(time_stamp: F64) { @was_too_soon = is_too_soon(time_stamp) }

pub fn release(time_stamp: F64) {
  if @was_in_dialog { @last_in_dialog = time_stamp }
}

// These listeners come before any control's. A click that's made by a key has a count of 0.
pub fn guard() {
  window.on_pointerdown(_ => begin(), capture: true)
  window.on_mousedown(event => keep_back(event), capture: true)
  window.on_click(event => if event.detail > 0 { keep_back(event) }, capture: true)
}

fn begin() {
  @was_in_dialog = document.query_selector("dialog[open]") is not none
  @was_too_soon = false
}

fn keep_back(event: Event) {
  if @was_in_dialog or not @was_too_soon { return }
  event.prevent_default()
  event.stop_propagation()
}
