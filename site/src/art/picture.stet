// Puts the whole picture together, from back to front.
import browser
import ../rules/ballot { favorite, ranking }
import ../rules/beach { Beach }
import ../rules/crowd
import ../rules/election { Rule }
import ../rules/forecast { Forecast }
import ../rules/grid { Point }
import ../rules/lineup { Cart, Lineup }
import ./figures
import ./huddle { Tag }
import ./map
import ./marks
import ./scenery
import ./trails { Trails }

// A cart that's being carried is drawn this far up, to show the spot beneath it.
const lift = 28.0

// All that the picture depends on, so that it's drawn again just when one of these changes.
pub data Picture {
  beach: Beach,
  forecast: Forecast?,
  is_carrying: Bool,
  brush: Point?,
  voter: Point?,
  trails: Trails,
}

// A cart is drawn whole, or in a huddle as a pin on its spot, with a leader line to a tag.
pub type Piece = whole | leader(Tag) | tag | pin
pub data Layer { cart: Cart, piece: Piece, origin: (F64, F64) }

// Gives a canvas one pixel for each of the screen's, and a pen for which it's `width` units across.
pub fn sharp_pen(canvas: HTMLCanvasElement, width: F64, height: F64) -> CanvasRenderingContext2D? {
  scale = F64(canvas.client_width) * window.device_pixel_ratio / width
  across = (width * scale).round().to_int_clamped(1, 8000)
  if canvas.width != across {
    canvas.width = across
    canvas.height = (height * scale).round().to_int_clamped(1, 8000)
  }

  pen = try canvas.get_context("2d")
  pen.set_transform(F64(canvas.width) / width, 0, 0, F64(canvas.height) / height, 0, 0)
  pen
}

pub fn Picture.draw(self, canvas: HTMLCanvasElement) {
  pen = sharp_pen(canvas, scenery.width, scenery.height) else return
  scale = scenery.cart_scale(canvas.get_bounding_client_rect().width)
  middle = crowd.middle(@beach.crowd)
  tags = @tags(scale)
  pen.translate(scenery.left, scenery.top)
  scenery.draw(pen)
  if @forecast is some(forecast) { map.draw(pen, forecast, @beach.rule) }
  @draw_crowd(pen)
  @draw_clearings(pen, tags, scale)
  @trails.draw(pen)
  if middle is some(at) {
    places = @beach.lineup.carts.map(cart => cart.spot.center()) + tags.map(tag => tag.at)
    marks.name_the_middle(pen, at, places, scale)
    marks.cross(pen, at, scale)
  }

  if @voter is some(voter) { @draw_ballot(pen, voter) }
  @draw_carts(pen, tags, scale)
  if middle is some(at) and huddle.is_cross_on_top(@beach, at, tags, scale) {
    marks.cross(pen, at, scale)
  }

  if @brush is some(at) { marks.brush(pen, at) }
}

fn Picture.draw_crowd(self, pen: CanvasRenderingContext2D) {
  for sunbather in @beach.crowd {
    figures.sunbather(
      pen,
      sunbather,
      @beach.lineup.carts[favorite(sunbather, @beach.lineup)].flavor,
    )
  }
}

fn Picture.draw_ballot(self, pen: CanvasRenderingContext2D, voter: Point) {
  choices = ranking(voter, @beach.lineup)
  marks.ballot(pen, voter, choices)
  figures.sunbather(pen, voter, choices[0].flavor)
}

// These go under the trails and all the carts, so that carts in a huddle don't wash each other out.
fn Picture.draw_clearings(self, pen: CanvasRenderingContext2D, tags: [Tag], scale: F64) {
  for cart in @beach.lineup.carts {
    if @is_lifted(cart) { marks.landing(pen, cart.spot) }
    if @is_carrying { continue }
    tag = tags.first_where(tag => tag.cart == cart)
    pen.save()
    move_pen_to(pen, @origin_of(cart, tag), scale)
    if tag is not none { pen.scale(0.7, 0.7) }
    figures.clearing(pen, @is_chosen(cart))
    pen.restore()
  }
}

// Every piece of every cart, from back to front. Drawing and pressing both go by this list.
pub fn Picture.layers(self, tags: [Tag]) -> List<Layer> {
  on_spot = tags.map(tag => (tag, @trails.place_of(tag.cart)))
  bodies = @beach.lineup.carts.sorted_by(cart => (@is_chosen(cart), cart.spot.row)).map(cart => {
    tag = tags.first_where(tag => tag.cart == cart)
    Layer { cart, piece: if tag is none { :whole } else { :tag }, origin: @origin_of(cart, tag) }
  })

  leaders = on_spot.map(((tag, origin)) => Layer { cart: tag.cart, piece: :leader(tag), origin })
  pins = on_spot.map(((tag, origin)) => Layer { cart: tag.cart, piece: :pin, origin })
  leaders + bodies + pins
}

fn Picture.draw_carts(self, pen: CanvasRenderingContext2D, tags: [Tag], scale: F64) {
  winner = @beach.winner()
  for layer in @layers(tags) {
    (x, y) = layer.origin
    match layer.piece {
      :leader(tag) => marks.leader(pen, x, y, tag, scale)
      :pin => figures.pin(pen, layer.cart.flavor, x, y, scale)
      :whole | :tag => @draw_body(pen, layer, winner == layer.cart.flavor, scale)
    }
  }
}

fn Picture.draw_body(
  self,
  pen: CanvasRenderingContext2D,
  layer: Layer,
  is_winner: Bool,
  scale: F64,
) {
  cart = layer.cart
  pen.save()
  move_pen_to(pen, layer.origin, scale)

  // The best spots are often right beside a rival, so rivals fade while a cart is carried.
  if @is_lifted(cart) { pen.translate(0, -lift) } else if @is_carrying { pen.global_alpha = 0.5 }
  if layer.piece == :whole {
    figures.cart(pen, cart.flavor, is_winner)
  } else {
    figures.tag(pen, cart.flavor, is_winner)
  }

  pen.restore()
}

pub fn Picture.tags(self, scale: F64) -> List<Tag> {
  huddle.tags(@beach, scale, lifted: if @is_carrying { @forecast?.flavor } else { none })
}

// Where a cart is drawn, or its tag if it has one.
fn Picture.origin_of(self, cart: Cart, tag: Tag?) -> (F64, F64) {
  (x, y) = @trails.place_of(cart)
  (across, down) = tag?.offset() else (0.0, 0.0)
  (x + across, y + down)
}

fn move_pen_to(pen: CanvasRenderingContext2D, origin: (F64, F64), scale: F64) {
  pen.translate(origin.0, origin.1)
  pen.scale(scale, scale)
}

fn Picture.is_chosen(self, cart: Cart) -> Bool { @forecast?.flavor == cart.flavor }

fn Picture.is_lifted(self, cart: Cart) -> Bool { @is_carrying and @is_chosen(cart) }

// A small map, with a dot for each cart.
pub fn draw_thumbnail(canvas: HTMLCanvasElement, forecast: Forecast, rule: Rule, lineup: Lineup) {
  pen = canvas.get_context("2d") else return
  scale = F64(canvas.width) / F64(grid.width)
  pen.set_transform(scale, 0, 0, scale, 0, 0)
  pen.fill_style = scenery.sand
  pen.fill_rect(0, 0, grid.width, grid.height)
  map.draw_small(pen, forecast, rule)
  for cart in lineup.carts {
    (x, y) = (F64(cart.spot.center().x), F64(cart.spot.center().y))
    scenery.disc(pen, x, y, 32.0, "#ffffff")
    scenery.disc(pen, x, y, 23.0, cart.flavor.color)
  }
}
