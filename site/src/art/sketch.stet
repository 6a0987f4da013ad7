// A whole race in one small picture. The way there is thin and pale, and the ending is bold.
import browser
import ../rules/beach { Beach }
import ../rules/crowd
import ../rules/grid { Point }
import ../rules/lineup { Cart, Lineup }
import ../rules/trial { Trial }
import ./figures
import ./huddle
import ./marks
import ./picture { sharp_pen }
import ./scenery { disc }

// The crowd is dull, so that the only colors are the trails'.
const towel = "#cdb88f"

// How much larger than life to make the marks, so that they can be read in a small picture.
pub fn mark_scale(pixels_across: F64) -> F64 { (720.0 / max(pixels_across, 1.0)).clamp(1.0, 2.5) }

pub fn draw(canvas: HTMLCanvasElement, trial: Trial) {
  pen = sharp_pen(canvas, scenery.width, scenery.height) else return
  scale = mark_scale(F64(canvas.client_width))
  beach = trial.beach
  pen.translate(scenery.left, scenery.top)
  scenery.draw(pen)
  for at in beach.crowd { disc(pen, F64(at.x), F64(at.y), 5.5, towel) }
  draw_trails(pen, trial, scale)
  draw_carts(pen, beach, scale)
  if crowd.middle(beach.crowd) is some(at) { marks.cross(pen, at, scale) }
}

fn draw_trails(pen: CanvasRenderingContext2D, trial: Trial, scale: F64) {
  pen.line_cap = :round
  pen.line_join = :round
  pen.global_alpha = 0.4
  for at, cart in trial.start.lineup.carts {
    trace_path(pen, path_of(trial.positions, at), cart.flavor.color, 2.0 * scale)
    dot(pen, cart.spot.center(), 3.5 * scale, cart.flavor.color)
  }

  // A race that goes on is drawn with the move that led to each position of its ending.
  pen.global_alpha = 1.0
  if trial.race.pattern == :settled { return }
  last_moves = trial.positions.last_items(trial.ending().size + 1)
  for at, cart in trial.start.lineup.carts {
    path = path_of(last_moves, at)
    trace_path(pen, path, "#ffffff", 8.0 * scale)
    trace_path(pen, path, cart.flavor.color, 5.5 * scale)
  }
}

fn path_of(positions: [Lineup], cart: Int) -> List<Point> {
  positions.map(lineup => lineup.carts[cart].spot.center())
}

fn trace_path(pen: CanvasRenderingContext2D, path: [Point], color: Str, thickness: F64) {
  pen.begin_path()
  for at in path { pen.line_to(at.x, at.y) }
  pen.stroke_style = color
  pen.line_width = thickness
  pen.stroke()
}

fn dot(pen: CanvasRenderingContext2D, at: Point, radius: F64, color: Str) {
  disc(pen, F64(at.x), F64(at.y), radius, color)
}

// A whole cart would hide a small loop, so every cart has a tag.
fn draw_carts(pen: CanvasRenderingContext2D, beach: Beach, scale: F64) {
  (tags, winner) = (huddle.tag_all(beach, scale), beach.winner())
  for tag in tags {
    marks.leader(pen, F64(tag.cart.spot.center().x), F64(tag.cart.spot.center().y), tag, scale)
  }

  for tag in tags {
    pin = tag.cart.spot.center()
    figures.pin(pen, tag.cart.flavor, F64(pin.x), F64(pin.y), scale)
    pen.save()
    pen.translate(tag.at.x, tag.at.y)
    pen.scale(scale, scale)
    figures.tag(pen, tag.cart.flavor, winner == tag.cart.flavor)
    pen.restore()
  }
}
