// Marks on the sand that guide the eye.
import browser
import ../rules/grid { Point, Spot, spot_size }
import ./scenery { ink }

// Frames the spot where the cart that's being carried would come down.
pub fn landing(pen: CanvasRenderingContext2D, spot: Spot) {
  pen.begin_path()
  pen.rect(spot.column * spot_size, spot.row * spot_size, spot_size, spot_size)
  haloed_stroke(pen, ink, 2.5)
}

pub fn middle(pen: CanvasRenderingContext2D, at: Point) {
  pen.begin_path()
  for slope in [-6, 6] {
    pen.move_to(at.x - 6, at.y - slope)
    pen.line_to(at.x + 6, at.y + slope)
  }

  haloed_stroke(pen, ink, 2.5)
  pen.font = "bold 13px system-ui, sans-serif"
  pen.text_align = :center
  pen.stroke_style = "#ffffff"
  pen.line_width = 3.5
  pen.stroke_text("middle", at.x, at.y + 22)
  pen.fill_style = ink
  pen.fill_text("middle", at.x, at.y + 22)
}

// A white edge keeps a line clear over any tint.
fn haloed_stroke(pen: CanvasRenderingContext2D, color: Str, thickness: F64) {
  pen.line_cap = :round
  pen.line_join = :round
  pen.stroke_style = "#ffffff"
  pen.line_width = thickness + 3.0
  pen.stroke()
  pen.stroke_style = color
  pen.line_width = thickness
  pen.stroke()
}
