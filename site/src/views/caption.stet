// The line under the beach, which says what the picture shows and what to do next.
import ../rules/lineup { Flavor }
import ../state/carts
import ../state/editor
import ../words
import ./scoop { Scoop }

data Remark { flavor: Flavor? = none, headline: Text, detail: Text }

pub view Caption() {
  live remark = if carts.is_map_shown {
    about_map()
  } else {
    Remark {
      headline: "Pick up a cart to see where it would win.",
      detail: "Each towel has the color of its nearest cart.",
    }
  }

  <div class="caption" role="status">
    if @remark.flavor is some(flavor) { <Scoop flavor={flavor}/> }
    <p><strong>{@remark.headline}</strong><small>{@remark.detail}</small></p>
  </div>
}

fn about_map() -> Remark {
  count = carts.forecast.winning_spots(editor.beach.rule)
  detail = if count == 0 {
    "Its place still matters: the pale colors show who would win if it stood there."
  } else {
    "Drag it onto any bright spot. The pale colors show who would win instead."
  }

  Remark { flavor: carts.chosen, headline: words.winning_spots(carts.chosen, count), detail }
}
