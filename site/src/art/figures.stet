// The sunbathers and the carts. A cart's parts are given once, as shapes round its origin. What's
// drawn, what a press finds and the room that's kept in a huddle all come from those.
import browser
import ../rules/grid { Point }
import ../rules/lineup { Flavor }
import ./scenery { disc, ink }
import ./shapes { Area, Shape }

const skin_tones: List<Text> = ["#ffdcbd", "#f0bd93", "#d09a6a", "#9b6845", "#6d452c"]
const gold = "#ffd21f"

// How far an outline reaches beyond its shape, with a little for the blur of its edge.
const edge = 1.0

data Part { shape: Shape, is_outlined: Bool = false }

const pole = Part { shape: :slab(left: -1.0, top: -26.0, across: 2.0, down: 18.0) }
const parasol = Part { shape: dome(22.5), is_outlined: true }

const icebox = Part {
  shape: :slab(left: -16.0, top: -10.0, across: 32.0, down: 21.0),
  is_outlined: true,
}

const wheels = wheel_discs(4.6).map(shape => Part { shape })
const hubs = wheel_discs(2.0)
const cart_parts = wheels + [pole, parasol, icebox]

// The winner wears this on top of its parasol.
const crown = Part {
  shape: :polygon([
    (-8.0, -33.0), (-10.0, -45.0), (-4.0, -40.0), (0.0, -48.0), (4.0, -40.0), (10.0, -45.0),
    (8.0, -33.0),
  ]),
  is_outlined: true,
}

const tag_disc = Part { shape: :disc(x: 0.0, y: 0.0, radius: 13.0), is_outlined: true }

// A tag wears the crown this much lower than a parasol does.
const crown_drop = 21.0

// The middle of the letter on an icebox.
const letter_x = -6.0
const usual_pin_radius = 9.0

// What each figure takes up around its origin, at its usual size. Any tag has room for the crown.
pub const cart_area = Area.around(cart_parts.map(part => part.area()))
pub const crown_area = crown.area()
pub const tag_area = Area.around([tag_disc.area(), crown_area.lowered(crown_drop)])
pub const letter_area = Area.square(letter_x, 0.0, 8.0)
pub const pin_area = Area.square(0.0, 0.0, usual_pin_radius)

// The parasol, or one of its stripes.
fn dome(half_width: F64) -> Shape { :dome(half_width: half_width, height: 15.0, base: -19.0) }

fn wheel_discs(radius: F64) -> List<Shape> {
  [:disc(-10.0, 12.0, radius), :disc(10.0, 12.0, radius)]
}

fn Part.draw(self, pen: CanvasRenderingContext2D, color: Str) {
  @shape.fill(pen, color)
  if not @is_outlined { return }
  pen.stroke_style = ink
  pen.line_width = 1.5
  pen.line_join = :round
  pen.stroke()
}

fn Part.margin(self) -> F64 {
  if @is_outlined { edge } else { 0.0 }
}

fn Part.covers(self, x: F64, y: F64) -> Bool { @shape.covers(x, y, @margin()) }

fn Part.area(self) -> Area { @shape.bounds().grown(@margin()) }

// The towel has the color of the sunbather's first choice.
pub fn sunbather(pen: CanvasRenderingContext2D, place: Point, choice: Flavor) {
  // Looks come from where someone lies, so they're the same in every frame without being stored.
  quirk = (place.x * 31 + place.y * 17) % 35
  skin = skin_tones[quirk % skin_tones.size]

  pen.save()
  pen.translate(place.x, place.y)
  pen.rotate(F64(quirk / 5 - 3) * 0.14)
  block(pen, -9.5, 12.0, 19.0, "#ffffff")
  block(pen, -8.6, 10.2, 17.2, choice.color)
  block(pen, -2.2, 3.8, 9.2, skin)
  block(pen, 1.2, 3.8, 2.2, "#ffffff")
  disc(pen, 0.0, -4.8, 2.4, skin)
  pen.restore()
}

// Hundreds of these are drawn in each frame, and square corners are quicker than round ones.
fn block(pen: CanvasRenderingContext2D, top: F64, across: F64, down: F64, color: Str) {
  pen.fill_style = color
  pen.fill_rect(-across / 2.0, top, across, down)
}

// A pale patch, so that a cart stands out from a crowd of its own color.
pub fn clearing(pen: CanvasRenderingContext2D, is_chosen: Bool) {
  disc(
    pen,
    0.0,
    -8.0,
    32.0,
    if is_chosen { "rgb(255 255 255 / 0.8)" } else { "rgb(255 250 235 / 0.6)" },
  )
  if not is_chosen { return }
  pen.stroke_style = ink
  pen.line_width = 1.5
  pen.stroke()
}

// The cart's box is centered on the pen's origin.
pub fn cart(pen: CanvasRenderingContext2D, flavor: Flavor, is_winner: Bool) {
  pole.draw(pen, ink)
  parasol.draw(pen, flavor.color)
  dome(13.5).fill(pen, "#ffffff")
  dome(4.5).fill(pen, flavor.color)
  icebox.draw(pen, flavor.color)
  for wheel in wheels { wheel.draw(pen, ink) }
  for hub in hubs { hub.fill(pen, "#ffffff") }
  initial(pen, flavor, letter_x, 15)
  cone(pen, 7.5, -2.5)
  if is_winner { crown.draw(pen, gold) }
}

pub fn is_on_cart(x: F64, y: F64, is_winner: Bool) -> Bool {
  cart_parts.any(part => part.covers(x, y)) or (is_winner and crown.covers(x, y))
}

fn cone(pen: CanvasRenderingContext2D, x: F64, y: F64) {
  pen.begin_path()
  pen.move_to(x - 3.4, y + 1.0)
  pen.line_to(x + 3.4, y + 1.0)
  pen.line_to(x, y + 10.0)
  pen.fill_style = "#ffd58a"
  pen.fill()
  disc(pen, x, y - 1.0, 3.8, "#ffffff")
}

pub fn pin_radius(scale: F64) -> F64 { min(usual_pin_radius * scale, 12.0) }

// A cart that has a tag is just this, on its spot. Pins on neighboring spots never overlap.
pub fn pin(pen: CanvasRenderingContext2D, flavor: Flavor, x: F64, y: F64, scale: F64) {
  radius = pin_radius(scale)
  disc(pen, x, y, radius, "#ffffff")
  disc(pen, x, y, radius - 2.0, flavor.color)
}

// The tag is centered on the pen's origin.
pub fn tag(pen: CanvasRenderingContext2D, flavor: Flavor, is_winner: Bool) {
  tag_disc.draw(pen, flavor.color)
  initial(pen, flavor, 0.0, 17)
  if is_winner {
    pen.translate(0, crown_drop)
    crown.draw(pen, gold)
  }
}

pub fn is_on_tag(x: F64, y: F64, is_winner: Bool) -> Bool {
  tag_disc.covers(x, y) or (is_winner and crown.covers(x, y - crown_drop))
}

// The initial tells carts apart for anyone who can't tell their colors apart.
fn initial(pen: CanvasRenderingContext2D, flavor: Flavor, x: F64, size: Int) {
  pen.font = "bold {size}px system-ui, sans-serif"
  pen.text_align = :center
  pen.fill_style = "#ffffff"
  pen.fill_text(flavor.label.first_bytes(1), x, 6)
}
