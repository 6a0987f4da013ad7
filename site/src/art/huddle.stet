// Carts in a huddle would hide each other, so each of those is drawn as a pin on its spot, with a
// line to a lettered tag. This works out which carts get tags, and where there's room for them.
import ../rules/beach { Beach }
import ../rules/crowd
import ../rules/grid { Point, all_spots }
import ../rules/lineup { Cart, Flavor }
import ./figures { cart_area, crown_area, letter_area, pin_area, tag_area }
import ./scenery
import ./shapes { Area }

pub data Tag { cart: Cart, at: Point }

// A tag keeps this distance from its pin, even while its cart glides.
pub fn Tag.offset(self) -> (F64, F64) {
  (F64(@at.x - @cart.spot.center().x), F64(@at.y - @cart.spot.center().y))
}

// The cross takes as much room as a pin.
const mark_area = pin_area

// How far a tag would like to be from its pin.
const leash = 46.0

// A cart with no rival this near is in no huddle.
const company = 96.0

fn is_in_picture(area: Area) -> Bool {
  area.left >= -scenery.left
    and area.top >= -scenery.top
    and area.right <= scenery.width - scenery.left
    and area.bottom <= scenery.height - scenery.top
}

// A whole cart as it would be drawn: all that it covers, and the parts that have to be seen.
data Figure { cart: Cart, covered: List<Area>, telling: List<Area> }

fn Figure.of(cart: Cart, winner: Flavor?, scale: F64) -> Figure {
  origin = cart.spot.center()
  crown: List<Area> = if winner == cart.flavor { [crown_area.at(origin, scale)] } else { [] }
  Figure {
    cart,
    covered: crown + [cart_area.at(origin, scale)],
    telling: crown + [letter_area.at(origin, scale)],
  }
}

fn Figure.is_hidden_by(self, areas: [Area]) -> Bool { @telling.any(area => area.meets(areas)) }

fn Figure.clashes_with(self, other: Figure) -> Bool {
  @cart != other.cart and (@is_hidden_by(other.covered) or other.is_hidden_by(@covered))
}

fn Figure.is_near(self, other: Figure, scale: F64) -> Bool {
  @cart != other.cart and distance(@cart.spot.center(), other.cart.spot.center()) <= company * scale
}

// In a huddle the cross is drawn over the carts, so it can hide a letter too. A cart that's lifted
// is left out, so that the tags don't dodge it as it's carried about.
pub fn tags(beach: Beach, scale: F64, lifted: Flavor? = none) -> List<Tag> {
  (winner, middle) = (beach.winner(), crowd.middle(beach.crowd))
  figures = beach.lineup.carts
    .filter(cart => lifted != cart.flavor)
    .map(cart => Figure.of(cart, winner, scale))
  cross: List<Area> = if middle is some(at) { [mark_area.at(at, scale)] } else { [] }
  var huddled = List<Cart>(), taken = List<Area>()
  for figure in figures {
    is_crossed = figure.is_hidden_by(cross) and figures.any(other => figure.is_near(other, scale))
    if is_crossed or figures.any(other => figure.clashes_with(other)) {
      huddled.push(figure.cart)
    } else {
      taken.extend(figure.covered)
    }
  }

  place(huddled, middle, taken, scale)
}

pub fn tag_all(beach: Beach, scale: F64) -> List<Tag> {
  place(beach.lineup.carts, crowd.middle(beach.crowd), [], scale)
}

// The cross goes on top, unless it would hide the letter or the crown of a cart that stands alone.
pub fn is_cross_on_top(beach: Beach, middle: Point, tagged: [Tag], scale: F64) -> Bool {
  winner = beach.winner()
  beach.lineup.carts.all(cart => {
    tagged.any(tag => tag.cart == cart)
      or not Figure.of(cart, winner, scale).is_hidden_by([mark_area.at(middle, scale)])
  })
}

// Each tag takes the free spot that's nearest to where it would like to be.
fn place(carts: [Cart], middle: Point?, take taken: List<Area>, scale: F64) -> List<Tag> {
  var marks = carts.map(cart => cart.spot.center()), placed = List<Tag>()
  if middle is some(at) { marks.push(at) }
  taken.extend(marks.map(at => mark_area.at(at, scale)))
  for cart in carts {
    (x, y) = away_from(marks, cart.spot.center(), leash * scale)
    free = all_spots.map(spot => spot.center()).filter(at => {
      area = tag_area.at(at, scale)
      is_in_picture(area) and not area.meets(taken)
    })

    at = free.min_by(at => (F64(at.x) - x).hypot(F64(at.y) - y).to_int_clamped())
      else panic("six carts can't fill the sand")
    taken.push(tag_area.at(at, scale))
    placed.push(Tag { cart, at })
  }

  placed
}

// The place that's this far out from a pin, on the side away from its neighbors, or else above it.
fn away_from(marks: [Point], pin: Point, length: F64) -> (F64, F64) {
  near = marks.filter(at => distance(at, pin) <= 2.0 * length)
  (across, down) = (F64(near.sum(at => pin.x - at.x)), F64(near.sum(at => pin.y - at.y)) - 0.5)
  stretch = length / across.hypot(down)
  (F64(pin.x) + across * stretch, F64(pin.y) + down * stretch)
}

fn distance(a: Point, b: Point) -> F64 { F64(a.x - b.x).hypot(F64(a.y - b.y)) }
