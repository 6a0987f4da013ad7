// Where the carts have been, and where one is while it glides.
import browser
import ../rules/lineup { Cart }
import ../rules/race { Move }
import ./scenery { disc }

// The latest move has been made, and the picture is this far through showing it, from 0 to 1.
pub data Trails { moves: List<Move> = [], progress: F64 = 1.0 }

pub fn Trails.draw(self, pen: CanvasRenderingContext2D) {
  pen.save()
  pen.line_cap = :round
  for at, move in @moves {
    age = F64(@moves.size - 1 - at)
    (x, y) = along(move, if age == 0.0 { @progress } else { 1.0 })
    pen.global_alpha = max(0.9 - age / 130.0, 0.15)
    pen.stroke_style = move.flavor.color
    pen.line_width = 4.5
    pen.begin_path()
    pen.move_to(move.from.center().x, move.from.center().y)
    pen.line_to(x, y)
    pen.stroke()
    disc(pen, F64(move.from.center().x), F64(move.from.center().y), 5.0, move.flavor.color)
  }

  pen.restore()
}

// Where to draw a cart, which is on its spot unless it's still on its way.
pub fn Trails.place_of(self, cart: Cart) -> (F64, F64) {
  if @moves.last() is some(move) and move.flavor == cart.flavor and @progress < 1.0 {
    return along(move, @progress)
  }

  (F64(cart.spot.center().x), F64(cart.spot.center().y))
}

fn along(move: Move, progress: F64) -> (F64, F64) {
  eased = progress * progress * (3.0 - 2.0 * progress)
  (from, to) = (move.from.center(), move.to.center())
  (F64(from.x) + F64(to.x - from.x) * eased, F64(from.y) + F64(to.y - from.y) * eased)
}
