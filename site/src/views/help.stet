// The rules of the beach, in full.
import icons { Icon }
import widgets/dialog
import widgets/shortcuts
import ../state/keys

pub view Help() {
  <dialog.Dialog class="help" aria-labelledby="help-title" on.close={keys.set_help_open(false)}>
    <header>
      <h2 id="help-title">"How it works"</h2>
      <button class="ghost icon" aria-label="Close" on.click={keys.set_help_open(false)}>
        <Icon name={icons.x}/>
      </button>
    </header>
    <div class="stack">
      <div class="topics">
        <Topic title="The idea">
          "Think of the sand as a map of opinions, the carts as candidates and the sunbathers as voters. The cross marks the crowd's average position."
        </Topic>
        <Topic title="Ballots">
          "Each sunbather casts one ballot, which ranks the carts from nearest to farthest. Every tie, on a ballot or in a count, goes to the flavor that's first in the alphabet."
        </Topic>
        <Topic title="Voting rules">
          "A single vote (plurality) counts first choices. In a runoff, the two carts with the most first choices meet again, and each ballot goes to whichever it ranks higher. With points (the Borda count), a ballot gives each cart a point for every cart ranked below it."
        </Topic>
        <Topic title="Winning spots">
          "Pick up a cart, and the election is held with that cart on every free spot. Drop it on a tinted one and it wins, for as long as nothing else changes."
        </Topic>
        <Topic title="Play">
          "The carts take turns in alphabetical order. A cart moves only to reach a higher place, or a higher score in the place that it has, and it picks the best spot in reach. In a runoff, its score is its votes in the last round that it's in."
        </Topic>
        <Topic title="Towing">
          "A cart is stranded when it's nobody's first choice and no small step helps it. With small steps, it's towed on its turn to the nearest free spot where it would be somebody's first choice and do better, however far off. If there's none, it's passed over. A tow counts as one move."
        </Topic>
        <Topic title="Compare races">
          "This works out a race under each rule, from where Rewind would put the carts. Each stops when it settles or loops, or after 1,000 moves. Its figures cover its ending: its last position, one round of its loop, or its last 100 moves. Watch a race or skip to its end, and one Undo takes that back."
        </Topic>
        <Topic title="Huddles">
          "Carts that would hide each other shrink to pins, each with a line to its letter. The pin is where the cart stands, and you can pick it up by either."
        </Topic>
        <Topic title="Keys">
          "With the beach in focus, the arrows move the cart or the brush, and Enter paints or erases."
        </Topic>
      </div>
      <shortcuts.Sheet commands={keys.commands}/>
    </div>
  </dialog.Dialog>
}

view Topic(title: Str, children: view()) {
  <section>
    <h3>{title}</h3>
    <p>children()</p>
  </section>
}
