// The first click of a double click can close a dialog, and the second would then land on whatever
// lay behind it. So for a moment after a click in a dialog, the page behind it takes no press.
import browser

const double_click_milliseconds = 500.0

// A press is judged as it begins, however long it's then held.
type Press = ordinary | in_dialog | too_soon

var latest = Press.ordinary

// This is the event's own time, since a busy page may hear of a press long after it was made.
var last_click_in_dialog: F64? = none

// The page's <main>. Nothing in it hears the click that ends a press which came too soon.
//
// Judging a press takes two steps. Only a listener on the window hears every press, and before any
// control can close a dialog, so that notes where it is. But only a view's handler gets the time on
// the page's own clock, which a test can move, so that notes when it is.
pub view GuardedMain(children: view(), ...main) {
  <main
    on.mount={listen()}
    on.pointerdown={note_when(event)}
    on.pointerup={note_release(event)}
    ...
  >
    children()
  </main>
}

// A control that acts on the press itself hears it before <main> does, so it has to ask this.
pub fn is_too_soon(event: PointerEvent) -> Bool {
  @last_click_in_dialog is some(last) and event.time_stamp - last <= double_click_milliseconds
}

// A mousedown would move the focus. A click that's made by a key has a count of 0.
fn listen() {
  window.on_pointerdown(_ => note_where(), capture: true)
  window.on_mousedown(event => keep_back(event), capture: true)
  window.on_click(event => if event.detail > 0 { keep_back(event) }, capture: true)
}

fn note_where() {
  @latest = if document.query_selector("dialog[open]") is none { :ordinary } else { :in_dialog }
}

fn note_when(event: PointerEvent) {
  if @latest == :ordinary and is_too_soon(event) { @latest = :too_soon }
}

fn note_release(event: PointerEvent) {
  if @latest == :in_dialog { @last_click_in_dialog = event.time_stamp }
}

fn keep_back(event: Event) {
  if @latest != :too_soon { return }
  event.prevent_default()
  event.stop_propagation()
}
