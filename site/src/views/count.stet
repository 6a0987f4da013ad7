// The result of the vote, from first place to last.
import icons { Icon }
import ../rules/election { Standing, standings, winner }
import ../state/carts
import ../state/editor
import ../state/hand
import ../state/keys
import ../words
import ./scoop { Scoop }

live tally = hand.shown.tally()
live rule = editor.beach.rule

pub view Count() {
  <section class="count">
    <header>
      <h2>"The count"</h2>
      <small>{@tally.ballots.with_noun("ballot", "ballots")}</small>
      <button class="small end" disabled={not carts.can_add} on.click={carts.add()}>
        <Icon name={icons.plus}/>"Add a cart"
      </button>
    </header>
    <ol tabindex="-1">
      for at, standing in standings(@rule, @tally) key standing.cart.flavor {
        <Row standing={standing} place={at + 1}/>
      }
    </ol>
    <p class="one-on-one">{words.one_on_one(@tally, winner(@rule, @tally))}</p>
  </section>
}

view Row(standing: Standing, place: Int) {
  live flavor = standing.cart.flavor
  live is_picked_up = carts.is_map_shown and carts.chosen == @flavor

  // A full bar is a first choice on every ballot.
  live best_score = @tally.ballots * if @rule == :points { @tally.carts.size - 1 } else { 1 }
  live percent = 100.0 * F64(standing.score) / F64(max(@best_score, 1))

  <li>
    <button
      class="plain name"
      aria-label="Pick up {@flavor.label}"
      aria-pressed={@is_picked_up}
      on.keydown={
        if keys.direction(event) is some((across, down)) {
          event.prevent_default()
          carts.nudge(@flavor, across, down)
        }
      }
      on.click={if @is_picked_up { carts.hide_map() } else { carts.pick_up(@flavor) }}
    >
      <Scoop flavor={@flavor}/>
      {@flavor.label}
    </button>
    <div class="result">
      <span class="score">
        <strong>{words.score(@rule, standing.score)}</strong>
        if words.round_note(@rule, @tally, standing, place) is some(note) {
          <small>" {note}"</small>
        }
      </span>
      <div class="bar">
        <div style.width="{@percent.round_to(1)}%" style.background-color={@flavor.color}></div>
      </div>
    </div>
    <button
      class="ghost icon small"
      aria-label="Send {@flavor.label} home"
      data-tip="Send {@flavor.label} home"
      disabled={not carts.can_remove}
      on.click={carts.remove(@flavor)}
    >
      <Icon name={icons.x}/>
    </button>
  </li>
}
