// A race under each rule from one start. They're worked out on other cores, so the page keeps
// answering however long a turn takes.
import worker
import ../rules/beach { Beach }
import ../rules/election { Rule }
import ../rules/report { Report }
import ../rules/trial { Trial }
import ./editor
import ./hand
import ./playback

// How many turns are taken between one word of progress and the next.
const batch = 5

// `unreachable` is for when the browser can't load the code that works a race out.
pub type Progress = working(moves: Int) | done(Report) | unreachable

// `start` has the rule that this race is under.
pub data Heat { start: Beach, progress: Progress = :working(0) }

// There's one for each rule, in order, or none while the comparison is closed.
pub var heats: List<Heat> = []
pub live is_open = not @heats.is_empty()

// An open comparison is about the beach behind it, where nothing is moving.
tested claim every heat in @heats {
  heat.start.crowd == editor.beach.crowd
    and heat.start.lineup == (playback.race?.start else editor.beach.lineup)
    and not playback.is_playing
    and not hand.is_busy
}

pub fn open() {
  claim never uses playback.forget
  claim never uses Storage.set

  if @is_open or not playback.can_play { return }
  hand.cancel()
  playback.pause()
  lineup = playback.race?.start else editor.beach.lineup
  @heats = Rule.all.map(rule => Heat { start: Beach { ..editor.beach, lineup, rule } })
  for rule in Rule.all { work_out(rule) }
}

pub fn close() {
  claim never uses playback.forget
  claim never uses Storage.set

  work_out.stop()
  @heats = []
}

pub fn watch(rule: Rule) {
  heat = @heats.get(Int(rule)) else return
  playback.take_over(Trial(heat.start, playback.stride))
  close()
  playback.toggle()
  show_the_beach()
}

pub fn skip_to_end(rule: Rule) {
  some(:done(report)) = @heats.get(Int(rule))?.progress else return
  playback.take_over(report.trial)
  close()
  show_the_beach()
}

// In a narrow window the button is below the beach, and the dialog gives it the focus as it closes.
action show_the_beach() {
  restart if running

  await next_draw()
  Window.scroll_into_view("beach")
}

action work_out(rule: Rule) {
  overlap if running

  (start, stride) = (@heats[Int(rule)].start, playback.stride)
  var kept =
    await worker.keep(() => Trial(start, stride)) else return set_progress(rule, :unreachable)
  loop {
    progress = await kept.run((edit trial) => go_on(edit trial))
    set_progress(rule, progress)
    if progress is :done(_) { return }
  }
}

fn go_on(edit trial: Trial) -> Progress {
  trial.run(batch)
  if trial.is_over() { :done(Report.of(trial)) } else { :working(trial.race.move_count) }
}

fn set_progress(rule: Rule, take progress: Progress) { @heats[Int(rule)].progress = progress }
