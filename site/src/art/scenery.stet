// The sea and the sand. All the art is drawn in the grid's units, with 0, 0 at the grid's corner.
import browser
import math { tau }
import random
import ../rules/grid

// The picture has a margin round the grid, so that a cart on the edge isn't cut off.
pub const left = 18.0
pub const top = 58.0
pub const width = F64(grid.width) + 2.0 * left
pub const height = F64(grid.height) + top + 14.0

// How much larger than life to make the carts, so that they can be seen and touched on a phone.
pub fn cart_scale(pixels_across: F64) -> F64 { (640.0 / max(pixels_across, 1.0)).clamp(1.0, 1.6) }

pub const sand = "#f9ebc8"
pub const ink = "#33261c"

data Grain { x: F64, y: F64, size: F64 }

const grains: List<Grain> = scatter_grains()

fn scatter_grains() -> List<Grain> {
  var rng = random.new(7)
  List.filled_by(700, _ => Grain {
    x: rng.float() * width - left,
    y: rng.float() * (height - top),
    size: 0.8 + rng.float() * 1.2,
  })
}

pub fn draw(pen: CanvasRenderingContext2D) {
  pen.fill_style = sand
  pen.fill_rect(-left, -top, width, height)
  pen.fill_style = "rgb(170 125 60 / 0.2)"
  for grain in grains { pen.fill_rect(grain.x, grain.y, grain.size, grain.size) }

  wave(pen, "#efdbac", depth: -9.0, phase: 0.4)
  wave(pen, "#ffffff", depth: -18.0, phase: 0.9)
  wave(pen, "#a5e3df", depth: -23.0, phase: 1.1)
  wave(pen, "#5cc4cf", depth: -34.0, phase: 2.6)
  wave(pen, "#1f93ad", depth: -48.0, phase: 4.4)
}

// Fills from the top of the picture down to a wavy line.
fn wave(pen: CanvasRenderingContext2D, color: Str, depth: F64 = 0.0, phase: F64 = 0.0) {
  pen.begin_path()
  pen.move_to(width - left, -top)
  pen.line_to(-left, -top)
  for step in 0..=125 {
    x = F64(step) * 8.0 - left
    pen.line_to(x, depth + 3.5 * (x / 31.0 + phase).sin() + 2.5 * (x / 83.0 + 2.0 * phase).sin())
  }

  pen.fill_style = color
  pen.fill()
}

pub fn disc(pen: CanvasRenderingContext2D, x: F64, y: F64, radius: F64, color: Str) {
  pen.begin_path()
  pen.arc(x, y, radius, 0, tau)
  pen.fill_style = color
  pen.fill()
}
