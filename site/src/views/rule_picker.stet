// The three voting rules side by side, each with its winner.
import browser
import ../art/picture { draw_thumbnail }
import ../rules/election { Rule, winner }
import ../state/carts
import ../state/editor
import ../state/hand
import ../words
import ./scoop { Scoop }

pub view RulePicker() {
  live tally = hand.shown.tally()

  <section class="rules" role="radiogroup" aria-labelledby="rules-title">
    <header>
      <h2 id="rules-title">"Voting rule"</h2>
      <small>"{carts.chosen.label}'s winning spots"</small>
    </header>
    for rule in Rule.all {
      elected = winner(rule, @tally)
      <label class="rule">
        <input
          type="radio"
          name="rule"
          aria-label={words.rule_title(rule)}
          checked={editor.beach.rule == rule}
          on.change={editor.set_rule(rule)}
        />
        <span class="about">
          <strong>{words.rule_title(rule)}</strong>
          <small>{words.rule_summary(rule)}</small>
          <span class="verdict">
            if elected is some(flavor) { <Scoop flavor={flavor}/> }
            {words.verdict(elected)}
          </span>
        </span>
        <Thumbnail rule={rule}/>
      </label>
    }
  </section>
}

view Thumbnail(rule: Rule) {
  fn keep_painted(canvas: HTMLCanvasElement) {
    loop {
      (forecast, lineup) = (carts.forecast, hand.shown.lineup)
      draw_thumbnail(canvas, forecast, rule, lineup)
      await until carts.forecast != forecast or hand.shown.lineup != lineup
    }
  }

  <span class="thumbnail">
    <canvas
      width="320"
      height="200"
      aria-hidden="true"
      on.mount={await keep_painted(element)}
    ></canvas>
    <small>{carts.forecast.winning_spots(rule).with_noun("spot", "spots")}</small>
  </span>
}
