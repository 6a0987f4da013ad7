// The line under the beach, which says what the picture shows and what to do next.
import ../rules/ballot { ranking }
import ../rules/crowd { most_sunbathers }
import ../rules/lineup { Flavor }
import ../rules/race { Race }
import ../state/carts
import ../state/editor
import ../state/hand
import ../state/playback
import ../words
import ./scoop { Scoop }

data Remark { flavor: Flavor? = none, headline: Text, detail: Text }

pub view Caption() {
  live remark = match hand.tool {
    :move => if carts.is_map_shown { about_map() } else { about_carts() }
    :paint | :erase => about_crowd()
    :ask => about_ballot()
  }

  <div class="caption" role="status" aria-live={if playback.is_playing { "off" } else { "polite" }}>
    if @remark.flavor is some(flavor) { <Scoop flavor={flavor}/> }
    <p><strong>{@remark.headline}</strong><small>{@remark.detail}</small></p>
  </div>
}

fn about_map() -> Remark {
  count = carts.forecast.winning_spots(editor.beach.rule)
  detail = if editor.beach.crowd.is_empty() {
    "Nobody is here to vote. Paint some sunbathers first."
  } else if count == 0 {
    "Its place still matters: the sprinkles show who would win if it stood there."
  } else {
    "Drag it onto any tinted spot. Elsewhere, the sprinkles show who would win instead."
  }

  Remark { flavor: carts.chosen, headline: words.winning_spots(carts.chosen, count), detail }
}

fn about_race(race: Race) -> Remark {
  beach = editor.beach
  Remark {
    flavor: if race.pattern == :open { race.moves.last()?.flavor } else { none },
    headline: words.progress(race, playback.stride),
    detail: words.drift(beach.crowd, race.start, beach.lineup),
  }
}

fn about_carts() -> Remark {
  if playback.race is some(race) { return about_race(race) }
  Remark {
    headline: "Pick up a cart to see where it would win.",
    detail: "Each towel has the color of its nearest cart.",
  }
}

fn about_crowd() -> Remark {
  size = hand.shown.crowd.size
  headline = if hand.tool == :erase {
    "Drag over sunbathers to send them home."
  } else if size < most_sunbathers {
    "Drag across the sand to paint a crowd."
  } else {
    "The beach is full. Erase some sunbathers to make room."
  }

  Remark {
    headline,
    detail: "{size.with_noun("sunbather", "sunbathers")}, of {most_sunbathers} at most.",
  }
}

fn about_ballot() -> Remark {
  detail = "Nearer carts rank higher. At exactly the same distance, the alphabet decides."
  voter = hand.voter
    else return Remark { headline: "Point at a sunbather to see their ballot.", detail }
  choices = ranking(voter, editor.beach.lineup)
  Remark { flavor: choices[0].flavor, headline: words.ballot(choices), detail }
}
