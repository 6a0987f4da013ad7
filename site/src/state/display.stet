// What the canvas shows. A press goes by this too, so that it finds a cart where it's drawn.
import ../art/picture { Picture }
import ../art/trails { Trails }
import ./carts
import ./hand
import ./playback

pub live picture = Picture {
  beach: hand.shown,
  forecast: if carts.is_map_shown { carts.forecast } else { none },
  is_carrying: hand.is_carrying,
  brush: hand.brush,
  voter: hand.voter,
  trails: Trails { moves: playback.race?.moves else [], progress: playback.progress },
}
