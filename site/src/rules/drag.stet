// A cart in the hand, from the press that picks it up until it's let go.
import ./beach { Beach }
import ./forecast { Forecast, keeps_its_promise }
import ./grid { squared_distance }
import ./lineup { Flavor }
import ./pointer { Pointer }

// A hand shakes a little, and that shouldn't move a cart that was only clicked.
const wobble = 10

// A finger slips by this many pixels, however small the sand is drawn.
const slip = 8.0

fn has_left(anchor: Pointer, to: Pointer) -> Bool {
  if anchor.finger is some(down) and to.finger is some(now) {
    return (now.x - down.x).hypot(now.y - down.y) > max(slip, F64(wobble) * down.unit)
  }

  squared_distance(anchor.point(), to.point()) > wobble * wobble
}

// `draft` is the beach as it would be if the cart were let go now. `anchor` is where the cart was
// picked up, until the pointer has left that place.
pub type Drag {
  pub readonly start: Beach,
  pub readonly flavor: Flavor,
  pub readonly draft: Beach,
  anchor: Pointer?,
}
  // Nothing changes but where this one cart stands.
  claim @draft.lineup.spot_of(@flavor) is some(spot) and @start.dropped(@flavor, spot) == @draft

pub fn Drag.new(start: Beach, flavor: Flavor, anchor: Pointer?) -> Drag {
  require start.lineup.has(flavor)
  claim result.start == start and result.draft == start
  claim result.flavor == flavor and identical(result.anchor, anchor)

  Drag { start, flavor, draft: start, anchor }
}

// Over a rival's spot, the cart waits on the last free one.
pub fn Drag.carry(edit self, to: Pointer) {
  spec is_click = old @anchor is some(anchor) and match (anchor.finger, to.finger) {
    (some(down), some(now)) =>
      not ((now.x - down.x).hypot(now.y - down.y) > max(8.0, 10.0 * down.unit))
    else => squared_distance(anchor.point(), to.point()) <= 10 * 10
  }

  spec spot = to.point().spot()
  claim never panics
  claim @start == old @start and @flavor == old @flavor
  claim if is_click {
    identical(self, old self)
  } else {
    @anchor is none and @draft == (@start.dropped(@flavor, spot) else old @draft)
  }

  // If the pointer is on a winning spot of the map, the cart is there and wins.
  claim if not is_click
      and Forecast(@start.crowd, @start.lineup, @flavor).wins_at(@start.rule, spot) {
    @draft.lineup.spot_of(@flavor) == spot and @draft.winner() == @flavor
  } by {
    keeps_its_promise(@start, @flavor, spot)
  }

  if @anchor is some(anchor) and not has_left(anchor, to) { return }
  @anchor = none
  if @start.dropped(@flavor, to.point().spot()) is some(next) { @draft = next }
}
