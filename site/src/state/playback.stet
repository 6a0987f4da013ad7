// Letting the carts move by themselves.
import ../rules/race { Race }
import ../rules/strategy { Stride }
import ../rules/trial { Trial }
import ./carts
import ./editor
import ./hand

const turn_time = 280ms
const glide_milliseconds = 260.0

pub var is_playing = false
pub var stride = Stride.steps
pub var race: Race? = none
var has_undo_step = false

// How far the picture has got with showing the latest move, from 0 to 1.
pub var progress = 1.0

pub live can_play = not editor.beach.crowd.is_empty()
pub live can_rewind = @race is some(race) and race.move_count > 0

// Each cart stands where its trail ends, or where the race began, so nothing else has moved it.
tested claim if @race is some(race) {
  every cart in editor.beach.lineup.carts {
    match race.moves.last_where(move => move.flavor == cart.flavor) {
      some(move) => move.to == cart.spot
      none => race.move_count > race.moves.size or race.start.carts.has(cart)
    }
  }
}

pub fn toggle() {
  if @is_playing { return pause() }
  if not @can_play { return }
  clear_the_sand()
  @is_playing = true
}

pub fn pause() { @is_playing = false }

pub fn step() {
  if not @can_play { return }
  pause()
  clear_the_sand()
  take_turn()
}

// This keeps the rule, so that the same start can be tried under another.
pub fn rewind() {
  hand.cancel()
  if @race?.start is some(start) { editor.set_lineup(start) }
  forget()
}

// Puts a trial's race on the beach, paused where it has got to.
pub fn take_over(trial: Trial) {
  claim never uses editor.change

  forget()
  clear_the_sand()
  follow_trial(trial)
}

// This is a step to undo even if the beach looks the same, so that Undo can't take back something
// earlier instead.
fn follow_trial(trial: Trial) {
  claim before editor.follow_race(next) { next == trial.beach }

  editor.follow_race(trial.beach, is_new_step: true)
  (@race, @has_undo_step) = (trial.race, true)
}

pub fn set_stride(next: Stride) {
  if next != @stride { reopen() }
  @stride = next
}

pub fn reopen() {
  if edit @race is some(race) { race.reopen() }
}

// Once the beach has been edited, the trails no longer lead to the carts.
pub fn forget() {
  pause()
  animate.stop()
  (@race, @has_undo_step, @progress) = (none, false, 1.0)
}

// The scenes' stories are told for small steps.
pub fn start_afresh() {
  forget()
  @stride = :steps
}

fn clear_the_sand() {
  hand.set_tool(:move)
  carts.hide_map()
}

task play {
  run while @is_playing

  while take_turn() {
    await sleep(turn_time)

    // A hidden tab gets no frames, so the carts wait until someone is watching.
    _ = await Window.next_frame()
  }

  pause()
}

// Returns false if no cart can do better.
fn take_turn() -> ignorable Bool {
  // A turn changes the beach only to what the race has just made of it.
  claim before editor.follow_race(next) {
    any Race.advance(_, moved, _) returned some(_) { moved == next }
  }

  claim never uses editor.change

  var beach = editor.beach, current = @race.take() else Race(editor.beach.lineup)
  has_moved = current.advance(edit beach, @stride) is not none
  if has_moved {
    editor.follow_race(beach, is_new_step: not @has_undo_step)
    @has_undo_step = true
    animate()
  }

  @race = current
  has_moved
}

action animate() {
  restart if running

  if Window.matches_media("(prefers-reduced-motion: reduce)") { return }
  @progress = 0.0
  start = await Window.next_frame()
  while @progress < 1.0 {
    now = await Window.next_frame()
    @progress = min((now - start) / glide_milliseconds, 1.0)
  }
}
