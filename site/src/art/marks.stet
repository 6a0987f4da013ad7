// Marks on the sand that guide the eye.
import browser
import math { tau }
import ../rules/crowd { brush_radius }
import ../rules/lineup { Cart }
import ../rules/grid { Point, Spot, spot_size, squared_distance }
import ./huddle { Tag }
import ./scenery { disc, ink }
import ./shapes { distance_to_line }

const leader_thickness = 1.2
const halo = 3.0

// Frames the spot where the cart that's being carried would come down.
pub fn landing(pen: CanvasRenderingContext2D, spot: Spot) {
  pen.begin_path()
  pen.rect(spot.column * spot_size, spot.row * spot_size, spot_size, spot_size)
  haloed_stroke(pen, ink, 2.5)
}

pub fn cross(pen: CanvasRenderingContext2D, at: Point, scale: F64) {
  pen.save()
  pen.translate(at.x, at.y)
  pen.scale(scale, scale)
  pen.begin_path()
  for slope in [-6, 6] {
    pen.move_to(-6, -slope)
    pen.line_to(6, slope)
  }

  haloed_stroke(pen, ink, 2.5)
  pen.restore()
}

// The word is left out if a cart or a tag would cover part of it.
pub fn name_the_middle(pen: CanvasRenderingContext2D, at: Point, figures: [Point], scale: F64) {
  is_clear = figures.all(figure => squared_distance(figure, at) > 64 * 64)
  if is_clear {
    label(pen, "middle", at.x, at.y + 13 + (9.0 * scale).to_int_clamped())
  }
}

// The line from a pin to its tag.
pub fn leader(pen: CanvasRenderingContext2D, x: F64, y: F64, tag: Tag, scale: F64) {
  pen.begin_path()
  pen.move_to(x, y)
  pen.line_to(x + tag.offset().0, y + tag.offset().1)
  haloed_stroke(pen, ink, leader_thickness * scale)
}

// The place is measured from the pin.
pub fn is_on_leader(x: F64, y: F64, tag: Tag, scale: F64) -> Bool {
  distance_to_line(x, y, tag.offset()) <= (leader_thickness * scale + halo) / 2.0
}

pub fn brush(pen: CanvasRenderingContext2D, at: Point) {
  pen.begin_path()
  pen.arc(at.x, at.y, brush_radius, 0, tau)
  haloed_stroke(pen, ink, 1.5)
}

// A numbered line from a sunbather to each cart on their ballot.
pub fn ballot(pen: CanvasRenderingContext2D, voter: Point, ranking: [Cart]) {
  for rank, cart in reverse ranking {
    pen.begin_path()
    pen.move_to(voter.x, voter.y)
    pen.line_to(cart.spot.center().x, cart.spot.center().y)
    haloed_stroke(pen, cart.flavor.color, if rank == 0 { 5.0 } else { 2.0 })
  }

  disc(pen, F64(voter.x), F64(voter.y), 15.0, "#ffffff")
  pen.stroke()
  for rank, cart in ranking {
    (x, y) = ((voter.x + cart.spot.center().x) / 2, (voter.y + cart.spot.center().y) / 2)
    disc(pen, F64(x), F64(y), 11.0, "#ffffff")
    haloed_stroke(pen, cart.flavor.color, 2.0)
    label(pen, "{rank + 1}", x, y + 5)
  }
}

fn label(pen: CanvasRenderingContext2D, text: Str, x: Int, y: Int) {
  pen.font = "bold 13px system-ui, sans-serif"
  pen.text_align = :center
  pen.stroke_style = "#ffffff"
  pen.line_width = 3.5
  pen.stroke_text(text, x, y)
  pen.fill_style = ink
  pen.fill_text(text, x, y)
}

// A white edge keeps a line clear over any tint.
fn haloed_stroke(pen: CanvasRenderingContext2D, color: Str, thickness: F64) {
  pen.line_cap = :round
  pen.line_join = :round
  pen.stroke_style = "#ffffff"
  pen.line_width = thickness + halo
  pen.stroke()
  pen.stroke_style = color
  pen.line_width = thickness
  pen.stroke()
}
