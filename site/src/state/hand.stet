// What the pointer is doing on the sand. A gesture works on a draft of the beach, which is kept
// when the pointer lifts, and thrown away if anything interrupts it.
import ../rules/beach { Beach }
import ../rules/grid { Point, squared_distance }
import ../rules/lineup { Flavor }
import ./carts
import ./editor

// A press this near a cart picks it up.
const grab_radius = 30

// A hand shakes a little, and that shouldn't move a cart that was only clicked.
const wobble = 7

// `anchor` is where a cart was picked up, until the pointer has left that place.
data Gesture { pointer: Int, draft: Beach, anchor: Point? }

var gesture: Gesture? = none
pub var position: Point? = none

// The beach as it would be if the gesture ended now.
pub live shown = @gesture?.draft else editor.beach
pub live is_carrying = @gesture is not none
pub live is_over_cart = @position is some(at) and cart_near(at) is not none

pub fn press(pointer: Int, at: Point) {
  if @gesture is not none { return }
  @position = at
  if cart_near(at) is some(flavor) {
    carts.pick_up(flavor)
    @gesture = Gesture { pointer, draft: editor.beach, anchor: at }
  } else if carts.is_map_shown {
    @gesture = Gesture { pointer, draft: editor.beach, anchor: none }
    carry(at)
  }
}

pub fn move(pointer: Int, at: Point) {
  if @gesture is some(gesture) and gesture.pointer != pointer { return }
  @position = at
  carry(at)
}

pub fn lift(pointer: Int) {
  if @gesture is some(gesture) and gesture.pointer == pointer { editor.change(gesture.draft) }
}

pub fn leave() { @position = none }

pub fn lose(pointer: Int) {
  if @gesture?.pointer == pointer { cancel() }
}

pub fn cancel() { @gesture = none }

// A button that's let go in another window may never be reported.
task cancel_on_blur {
  loop {
    await Window.wait_for(["blur"])
    cancel()
  }
}

// Over a rival's spot, the cart waits on the last free one.
fn carry(to: Point) {
  held = @gesture else return
  if held.anchor is some(anchor) and squared_distance(anchor, to) <= wobble * wobble { return }
  draft = editor.beach.dropped(carts.chosen, to.spot()) else return
  @gesture = Gesture { pointer: held.pointer, draft, anchor: none }
}

fn cart_near(at: Point) -> Flavor? {
  // A cart's parasol makes its picture reach farther above its spot than below it.
  aim = Point { x: at.x, y: min(at.y + 8, grid.height - 1) }
  in_reach = editor.beach.lineup.carts.filter(cart => {
    squared_distance(aim, cart.spot.center()) <= grab_radius * grab_radius
  })

  in_reach.min_by(cart => squared_distance(at, cart.spot.center()))?.flavor
}
