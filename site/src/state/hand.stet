// What the pointer is doing on the sand. A gesture works on a draft of the beach, which is kept
// when the pointer lifts, and thrown away if anything interrupts it.
import random
import ../art/picking { cart_to_pick_up }
import ../rules/beach { Beach }
import ../rules/crowd { Crowd }
import ../rules/drag { Drag }
import ../rules/grid { Point }
import ../rules/pointer { Pointer }
import ./carts
import ./display
import ./editor
import ./playback

// How often a brush that's held still adds sunbathers.
const dab_interval = 50ms

// The keyboard's brush starts here.
const center_of_sand = Point { x: grid.width / 2, y: grid.height / 2 }

pub table Tool | label: Str {
  move         | "Move carts"
  paint        | "Paint"
  erase        | "Erase"
  ask          | "Ask"
}

type Work = carrying(Drag) | brushing(Crowd)
data Gesture { pointer_id: Int, work: Work }

pub var tool = Tool.move
var gesture: Gesture? = none
var rng = random.new(Random.below(1_000_000))

// The pointer as it last moved over the sand, which is what the mouse's cursor goes by.
var hover: Pointer? = none

// Where the hand has been put since then with no move, by a press or by the keyboard.
var placed: Point? = none
live position = @placed else @hover?.point()

// The beach as it would be if the gesture ended now.
pub live shown = match @gesture?.work {
  some(:carrying(drag)) => drag.draft
  some(:brushing(draft)) => Beach { ..editor.beach, crowd: draft }
  none => editor.beach
}

pub live is_busy = @gesture is not none
pub live is_carrying = @tool == :move and @is_busy
pub live is_brushing = @gesture?.work is some(:brushing(_))

pub live is_over_cart = @tool == :move
  and not @is_busy
  and @hover is some(pointer)
  and cart_to_pick_up(display.picture, pointer) is not none

pub live brush = if @tool is :paint | :erase { @position } else { none }

// The sunbather whose ballot is shown.
pub live voter = if @tool == :ask and @position is some(at) {
  crowd.nearest(@shown.crowd, at)
} else {
  none
}

// Whatever else happens during a drag, keeping its draft can't undo that, and the cart that's being
// carried is the one whose map is showing.
tested claim if @gesture?.work is some(:carrying(drag)) {
  drag.start == editor.beach and drag.flavor == carts.chosen and carts.is_map_shown
}

tested claim not (@is_busy and playback.is_playing)

// A gesture never loses its place on the sand.
tested claim if @is_busy { @position is not none }

pub fn set_tool(next: Tool) {
  cancel()
  @tool = next
  if next != :move { carts.hide_map() }
}

pub fn press(pointer: Pointer) {
  if @is_busy { return }
  @placed = pointer.point()
  match @tool {
    :move => grab(pointer)
    :paint | :erase => {
      begin(pointer, :brushing(editor.beach.crowd))
      stroke(pointer.point())
    }
    :ask => return
  }
}

pub fn move(pointer: Pointer) {
  if @gesture is some(gesture) and gesture.pointer_id != pointer.id { return }
  from = @position else pointer.point()
  (@hover, @placed) = (pointer, none)
  if @tool == :move { return carry(pointer) }
  for at in crowd.dabs_between(from, pointer.point()) { stroke(at) }
}

pub fn lift(pointer_id: Int) {
  if @gesture?.pointer_id == pointer_id { editor.change(@shown) }
}

// A gesture's own pointer is followed off the canvas, so one that leaves meanwhile is another.
pub fn leave() {
  if not @is_busy { (@hover, @placed) = (none, none) }
}

pub fn lose(pointer_id: Int) {
  if @gesture?.pointer_id == pointer_id { cancel() }
}

pub fn cancel() { @gesture = none }

// An arrow key moves the brush by one spot.
pub fn nudge(across: i8, down: i8) {
  from = (@position else center_of_sand).spot()
  @placed = (from.shifted(across, down) else from).center()
}

// Enter asks, or uses the brush once. That's over at once, so it needs no gesture.
pub fn use_in_place() {
  if @tool == :move or @is_busy { return }
  at = @position else center_of_sand
  @placed = at
  if @tool == :ask { return }
  playback.pause()
  var next = editor.beach
  use_brush(edit next.crowd, at)
  editor.change(next)
}

// A button that's let go in another window may never be reported.
task cancel_on_blur {
  loop {
    await Window.wait_for(["blur"])
    cancel()
  }
}

task keep_painting {
  run while @tool == :paint and @gesture is not none

  loop {
    await sleep(dab_interval)
    if @position is some(at) { stroke(at) }
  }
}

// The carts have to stand still, or a drag's draft would be out of date when it's kept.
fn begin(pointer: Pointer, take work: Work) {
  playback.pause()
  @gesture = Gesture { pointer_id: pointer.id, work }
}

fn stroke(at: Point) {
  if edit @gesture is some(held) and edit held.work is :brushing(draft) {
    use_brush(edit draft, at)
  }
}

fn use_brush(edit draft: Crowd, at: Point) {
  if @tool == :paint { crowd.dab(edit draft, at, edit @rng) } else { crowd.rub_out(edit draft, at) }
}

// A press on open sand sends the cart whose map is showing there, which is easier than a drag.
fn grab(pointer: Pointer) {
  if cart_to_pick_up(display.picture, pointer) is some(flavor) {
    carts.pick_up(flavor)
    begin(pointer, :carrying(Drag(editor.beach, flavor, pointer)))
  } else if carts.is_map_shown {
    begin(pointer, :carrying(Drag(editor.beach, carts.chosen, none)))
    carry(pointer)
  }
}

fn carry(to: Pointer) {
  if edit @gesture is some(held) and edit held.work is :carrying(drag) { drag.carry(to) }
}
