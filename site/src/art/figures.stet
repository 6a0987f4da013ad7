// The sunbathers and the carts. Each part of a cart has a test for whether a place is on it, which
// measures from the same origin as the pen.
import browser
import math { pi, tau }
import ../rules/grid { Point }
import ../rules/lineup { Flavor }
import ./scenery { disc, distance_to_line, ink, slab }

const skin_tones: List<Text> = ["#ffdcbd", "#f0bd93", "#d09a6a", "#9b6845", "#6d452c"]

// How far an outline reaches beyond its shape, with a little for the blur of its edge.
const edge = 1.0

const crown_corners: List<(F64, F64)> = [
  (-8.0, -33.0), (-10.0, -45.0), (-4.0, -40.0), (0.0, -48.0), (4.0, -40.0), (10.0, -45.0),
  (8.0, -33.0),
]

const tag_radius = 13.0

// A tag wears the crown this much lower than a parasol does.
const crown_drop = 21.0

// The towel has the color of the sunbather's first choice.
pub fn sunbather(pen: CanvasRenderingContext2D, place: Point, choice: Flavor) {
  // Looks come from where someone lies, so they're the same in every frame without being stored.
  quirk = (place.x * 31 + place.y * 17) % 35
  skin = skin_tones[quirk % skin_tones.size]

  pen.save()
  pen.translate(place.x, place.y)
  pen.rotate(F64(quirk / 5 - 3) * 0.14)
  block(pen, -9.5, 12.0, 19.0, "#ffffff")
  block(pen, -8.6, 10.2, 17.2, choice.color)
  block(pen, -2.2, 3.8, 9.2, skin)
  block(pen, 1.2, 3.8, 2.2, "#ffffff")
  disc(pen, 0.0, -4.8, 2.4, skin)
  pen.restore()
}

// Hundreds of these are drawn in each frame, and square corners are quicker than round ones.
fn block(pen: CanvasRenderingContext2D, top: F64, across: F64, down: F64, color: Str) {
  pen.fill_style = color
  pen.fill_rect(-across / 2.0, top, across, down)
}

// A pale patch, so that a cart stands out from a crowd of its own color.
pub fn clearing(pen: CanvasRenderingContext2D, is_chosen: Bool) {
  disc(
    pen,
    0.0,
    -8.0,
    32.0,
    if is_chosen { "rgb(255 255 255 / 0.8)" } else { "rgb(255 250 235 / 0.6)" },
  )
  if not is_chosen { return }
  pen.stroke_style = ink
  pen.line_width = 1.5
  pen.stroke()
}

// The cart's box is centered on the pen's origin.
pub fn cart(pen: CanvasRenderingContext2D, flavor: Flavor) {
  pen.stroke_style = ink
  pen.line_width = 1.5
  pen.line_join = :round
  slab(pen, -1.0, -26.0, 2.0, 18.0, ink)
  parasol(pen, flavor)
  icebox(pen, flavor)
}

pub fn is_on_cart(x: F64, y: F64, is_winner: Bool) -> Bool {
  is_on_pole = x.abs() <= 1.0 and -26.0 <= y <= -8.0
  is_on_parasol = y <= -19.0 + edge and (x / (22.5 + edge)).hypot((y + 19.0) / (15.0 + edge)) <= 1.0
  is_on_icebox = max(x.abs() - 10.75, 0.0).hypot(max((y - 0.5).abs() - 5.25, 0.0)) <= 5.25 + edge
  is_on_wheel = (x.abs() - 10.0).hypot(y - 12.0) <= 4.6
  is_on_pole or is_on_parasol or is_on_icebox or is_on_wheel or (is_winner and is_on_crown(x, y))
}

fn icebox(pen: CanvasRenderingContext2D, flavor: Flavor) {
  slab(pen, -16.0, -10.0, 32.0, 21.0, flavor.color)
  pen.stroke()
  for side in [-1.0, 1.0] {
    disc(pen, side * 10.0, 12.0, 4.6, ink)
    disc(pen, side * 10.0, 12.0, 2.0, "#ffffff")
  }

  initial(pen, flavor, -6.0, 15)
  cone(pen, 7.5, -2.5)
}

fn cone(pen: CanvasRenderingContext2D, x: F64, y: F64) {
  pen.begin_path()
  pen.move_to(x - 3.4, y + 1.0)
  pen.line_to(x + 3.4, y + 1.0)
  pen.line_to(x, y + 10.0)
  pen.fill_style = "#ffd58a"
  pen.fill()
  disc(pen, x, y - 1.0, 3.8, "#ffffff")
}

fn parasol(pen: CanvasRenderingContext2D, flavor: Flavor) {
  dome(pen, 22.5, flavor.color)
  pen.stroke()
  dome(pen, 13.5, "#ffffff")
  dome(pen, 4.5, flavor.color)
}

fn dome(pen: CanvasRenderingContext2D, half_width: F64, color: Str) {
  pen.begin_path()
  pen.ellipse(0, -19, half_width, 15, 0, pi, tau)
  pen.close_path()
  pen.fill_style = color
  pen.fill()
}

// The winner wears this on top of its parasol.
pub fn crown(pen: CanvasRenderingContext2D) {
  pen.begin_path()
  for (x, y) in crown_corners { pen.line_to(x, y) }
  pen.close_path()
  pen.fill_style = "#ffd21f"
  pen.fill()
  pen.stroke_style = ink
  pen.line_width = 1.5
  pen.stroke()
}

// From inside a shape, a line to the right crosses an odd number of its sides.
fn is_on_crown(x: F64, y: F64) -> Bool {
  var is_inside = false
  for at, from in crown_corners {
    to = crown_corners[(at + 1) % crown_corners.size]
    (across, down) = (to.0 - from.0, to.1 - from.1)
    if distance_to_line(x - from.0, y - from.1, (across, down)) <= edge { return true }
    if (from.1 > y) != (to.1 > y) and x < from.0 + across * (y - from.1) / down {
      is_inside = not is_inside
    }
  }

  is_inside
}

pub fn pin_radius(scale: F64) -> F64 { min(9.0 * scale, 12.0) }

// A cart that has a tag is just this, on its spot. Pins on neighboring spots never overlap.
pub fn pin(pen: CanvasRenderingContext2D, flavor: Flavor, x: F64, y: F64, scale: F64) {
  radius = pin_radius(scale)
  disc(pen, x, y, radius, "#ffffff")
  disc(pen, x, y, radius - 2.0, flavor.color)
}

// The tag is centered on the pen's origin.
pub fn tag(pen: CanvasRenderingContext2D, flavor: Flavor, is_winner: Bool) {
  disc(pen, 0.0, 0.0, tag_radius, flavor.color)
  pen.stroke_style = ink
  pen.line_width = 1.5
  pen.line_join = :round
  pen.stroke()
  initial(pen, flavor, 0.0, 17)
  if is_winner {
    pen.translate(0, crown_drop)
    crown(pen)
  }
}

pub fn is_on_tag(x: F64, y: F64, is_winner: Bool) -> Bool {
  x.hypot(y) <= tag_radius + edge or (is_winner and is_on_crown(x, y - crown_drop))
}

// The initial tells carts apart for anyone who can't tell their colors apart.
fn initial(pen: CanvasRenderingContext2D, flavor: Flavor, x: F64, size: Int) {
  pen.font = "bold {size}px system-ui, sans-serif"
  pen.text_align = :center
  pen.fill_style = "#ffffff"
  pen.fill_text(flavor.label.first_bytes(1), x, 6)
}
