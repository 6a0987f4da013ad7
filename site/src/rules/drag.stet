// A cart in the hand, from the press that picks it up until it's let go.
import ./beach { Beach }
import ./forecast { Forecast, keeps_its_promise }
import ./grid { Point, squared_distance }
import ./lineup { Flavor }

// A hand shakes a little, and that shouldn't move a cart that was only clicked.
const wobble = 10

// `draft` is the beach as it would be if the cart were let go now. `anchor` is where the cart was
// picked up, until the pointer has left that place.
pub type Drag {
  pub readonly start: Beach,
  pub readonly flavor: Flavor,
  pub readonly draft: Beach,
  anchor: Point?,
}
  // Nothing changes but where this one cart stands.
  claim @draft.lineup.spot_of(@flavor) is some(spot) and @start.dropped(@flavor, spot) == @draft

pub fn Drag.new(start: Beach, flavor: Flavor, anchor: Point?) -> Drag {
  require start.lineup.has(flavor)
  claim result.start == start and result.draft == start
  claim result.flavor == flavor and result.anchor == anchor

  Drag { start, flavor, draft: start, anchor }
}

// Over a rival's spot, the cart waits on the last free one.
pub fn Drag.carry(edit self, to: Point) {
  spec is_click = old @anchor is some(anchor) and squared_distance(anchor, to) <= 10 * 10
  claim never panics
  claim @start == old @start and @flavor == old @flavor
  claim if is_click {
    identical(self, old self)
  } else {
    @anchor is none and @draft == (@start.dropped(@flavor, to.spot()) else old @draft)
  }

  // If the pointer is on a winning spot of the map, the cart is there and wins.
  claim if not is_click
      and Forecast(@start.crowd, @start.lineup, @flavor).wins_at(@start.rule, to.spot()) {
    @draft.lineup.spot_of(@flavor) == to.spot() and @draft.winner() == @flavor
  } by {
    keeps_its_promise(@start, @flavor, to.spot())
  }

  if @anchor is some(anchor) and squared_distance(anchor, to) <= wobble * wobble { return }
  @anchor = none
  if @start.dropped(@flavor, to.spot()) is some(next) { @draft = next }
}
