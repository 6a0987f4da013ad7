// The three rules' races, side by side.
import browser
import icons { Icon }
import widgets/dialog
import ../art/sketch
import ../rules/report { Extremes, Report }
import ../rules/trial { Trial, most_moves }
import ../state/comparison { Heat }
import ../state/playback
import ../words
import ./scoop { Scoop }

pub view CompareButton() {
  <button disabled={not playback.can_play} aria-keyshortcuts="V" on.click={comparison.open()}>
    <Icon name={icons.columns_3}/>"Compare races"
  </button>
}

pub view Comparison() {
  live distances = comparison.heats.filter_map(heat => {
    if heat.progress is :done(report) { (heat.start.rule, report.distance) } else { none }
  })

  <dialog.Dialog
    class="comparison"
    aria-labelledby="comparison-title"
    on.close={comparison.close()}
  >
    <header>
      <h2 id="comparison-title">"One start, three races"</h2>
      <button class="ghost icon" aria-label="Close" on.click={comparison.close()}>
        <Icon name={icons.x}/>
      </button>
    </header>
    <div class="stack">
      <div class="summary">
        if comparison.heats.first() is some(heat) {
          <p>{words.starting_line(heat.start, playback.stride)}</p>
        }
        <p role="status">
          if @distances.size == comparison.heats.size {
            <strong>{words.extremes(Extremes.of(@distances))}</strong>
          } else {
            "{@distances.size} of the 3 races worked out…"
          }
        </p>
      </div>
      <div class="heats">
        for heat in comparison.heats key heat.start.rule { <Card heat={heat}/> }
      </div>
      <p class="legend">
        "Thin lines are the way there, and bold ones are the ending: one round of a loop, or the last 100 moves. Each letter points to where its cart stopped, and the crown is on the winner there. The cross is the middle. Distances are averaged over the ending."
      </p>
    </div>
  </dialog.Dialog>
}

view Card(heat: Heat) {
  <section class="heat" role="group" aria-labelledby="heat-{heat.start.rule.name}">
    <h3 id="heat-{heat.start.rule.name}">{words.rule_title(heat.start.rule)}</h3>
    <Sketch heat={heat}/>
    <div class="findings">
      match heat.progress {
        :working(moves) => {
          <p>
            "Working out move {(moves + 1).with_commas()}, of {most_moves.with_commas()} at most…"
          </p>
          <progress aria-label="Moves worked out" max={most_moves} value={moves}></progress>
        }
        :done(report) => <Findings report={report}/>
        :unreachable => <p>
          "This race couldn't be worked out. Check your connection, and compare again."
        </p>
      }
    </div>
    <div class="row">
      <button on.click={comparison.watch(heat.start.rule)}><Icon name={icons.play}/>"Watch"</button>
      <button
        disabled={heat.progress is not :done(_)}
        on.click={comparison.skip_to_end(heat.start.rule)}
      >
        <Icon name={icons.skip_forward}/>"Skip to the end"
      </button>
    </div>
  </section>
}

view Sketch(heat: Heat) {
  var canvas: HTMLCanvasElement? = none
  var resizes = 0
  live is_done = heat.progress is :done(_)

  task paint {
    restart on @is_done, @resizes

    await next_draw()
    target = @canvas else return
    if heat.progress is :done(report) {
      sketch.draw(target, report.trial)
    } else {
      sketch.draw(target, Trial(heat.start, playback.stride))
    }
  }

  <canvas
    role="img"
    aria-label={if @is_done { "The carts' trails, and where they stopped" } else { "The start" }}
    on.mount={
      @canvas = element
      ResizeObserver(_ => @resizes += 1).observe(element)
    }
  ></canvas>
}

view Findings(report: Report) {
  <p><strong>"{report.distance} spots"</strong>" from the middle"</p>
  <p>{words.how_it_stopped(report.trial.race)}</p>
  if report.wins is [only] {
    <p class="wins"><Scoop flavor={only.flavor}/>{words.verdict(only.flavor)}</p>
  } else {
    <p>{words.changing_winner(report.trial)}</p>
    <ul>
      for wins in report.wins {
        <li class="wins"><Scoop flavor={wins.flavor}/>"{wins.flavor.label} {wins.positions}"</li>
      }
    </ul>
  }
}
