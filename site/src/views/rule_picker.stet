// The three voting rules side by side, each with its winner.
import ../rules/election { Rule, winner }
import ../state/editor
import ../state/hand
import ../words
import ./scoop { Scoop }

pub view RulePicker() {
  live tally = hand.shown.tally()

  <section class="rules" role="radiogroup" aria-labelledby="rules-title">
    <h2 id="rules-title">"Voting rule"</h2>
    for rule in Rule.all {
      elected = winner(rule, @tally)
      <label class="rule">
        <input
          type="radio"
          name="rule"
          aria-label={words.rule_title(rule)}
          checked={editor.beach.rule == rule}
          on.change={editor.set_rule(rule)}
        />
        <span class="about">
          <strong>{words.rule_title(rule)}</strong>
          <small>{words.rule_summary(rule)}</small>
          <span class="verdict">
            if elected is some(flavor) { <Scoop flavor={flavor}/> }
            {words.verdict(elected)}
          </span>
        </span>
      </label>
    }
  </section>
}
