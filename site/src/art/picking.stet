// Which cart a press picks up.
import ../rules/grid { Point, squared_distance }
import ../rules/lineup { Cart, Flavor }
import ../rules/pointer { Pointer }
import ./figures
import ./huddle { Tag }
import ./marks
import ./picture { Layer, Picture }
import ./shapes { Area }

// A press this near a cart picks it up, when carts are their usual size.
const grab_radius = 30.0

// What's drawn under the pointer comes first. But a press needn't be exact, so one that just misses
// a tag or a cart still counts.
pub fn cart_to_pick_up(shown: Picture, pointer: Pointer) -> Flavor? {
  tags = shown.tags(pointer.cart_scale)
  drawn_under(pointer, shown, tags)
    else tagged_nearby(pointer, tags)
    else nearest_in_reach(pointer, shown.beach.lineup.carts)
}

// Of several, this is the one in front.
fn drawn_under(pointer: Pointer, shown: Picture, tags: [Tag]) -> Flavor? {
  (layers, winner) = (shown.layers(tags), shown.beach.winner())
  layers.last_where(layer => is_on_layer(pointer, layer, winner == layer.cart.flavor))?.cart.flavor
}

fn is_on_layer(pointer: Pointer, layer: Layer, is_winner: Bool) -> Bool {
  (x, y, scale) = (pointer.x - layer.origin.0, pointer.y - layer.origin.1, pointer.cart_scale)
  match layer.piece {
    :whole => figures.is_on_cart(x / scale, y / scale, is_winner)
    :leader(tag) => marks.is_on_leader(x, y, tag, scale)
    :tag => figures.is_on_tag(x / scale, y / scale, is_winner)
    :pin => x.hypot(y) <= figures.pin_radius(scale)
  }
}

// This goes by the whole box that's kept clear for a tag, which is larger than the tag.
fn tagged_nearby(pointer: Pointer, tags: [Tag]) -> Flavor? {
  at = pointer.point()
  dot = Area.square(F64(at.x), F64(at.y), 0.0)
  tags.first_where(tag => figures.tag_area.at(tag.at, pointer.cart_scale).meets([dot]))?.cart.flavor
}

fn nearest_in_reach(pointer: Pointer, carts: [Cart]) -> Flavor? {
  at = pointer.point()

  // A cart's parasol makes its picture reach farther above its spot than below it.
  lowered = Point { x: at.x, y: min(at.y + 8, grid.height - 1) }
  in_reach = carts.filter(cart => {
    F64(squared_distance(lowered, cart.spot.center())).sqrt() <= grab_radius * pointer.cart_scale
  })

  in_reach.min_by(cart => squared_distance(at, cart.spot.center()))?.flavor
}
