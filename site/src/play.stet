// The page's state. The views read it, and change it only through the functions here.
import widgets/toasts
import ./delivery { Delivery }
import ./grid { Plot, plot_at }
import ./journal { Pause }
import ./progress { Progress }
import ./save
import ./sound
import ./trip { Trip }
import ./wording { capitals }
import ./words { Word }

// The carrier's pace, which `--step-time` in style.css has to match.
const step_time = 320ms
const pause_time = 700ms

pub var trip: Trip? = none

// Until a trip ends, the page shows things as they were when the letter was posted.
pub live shown = if @trip is some(trip) { trip.before } else { save.progress }
pub live level = @shown.level()
pub live draft = @shown.draft()
pub live is_making = @draft is not none
pub live journal = @shown.journal(@level)
pub live game = @journal.replay(@level)
pub live time = @game.time + (@trip?.heading else 0)
pub live is_finished = @level.is_finished(@game.land)
pub live is_busy = @trip is not none

var chosen: Word? = none

// A new player finds the first letter already addressed, and about to go wrong.
pub var address: Plot? = if save.is_new { plot_at("F3") } else { none }

pub live word = if @chosen is some(word) and @level.stock.has(word) {
  word
} else {
  @level.stock[0]
}

pub live preview = if @is_finished {
  none
} else {
  @address.map(plot => @game.preview(@word, plot))
}

pub live delivery = if @preview is some(:accepted(delivery)) { some(delivery) } else { none }

pub fn choose(next: Word) {
  if not @is_busy { @chosen = next }
}

pub fn aim(plot: Plot) {
  if not @is_busy and not @is_finished { @address = plot }
}

pub fn wait() { pause(:wait) }
pub fn unwait() { pause(:unwait) }

fn pause(kind: Pause) {
  if @is_busy { return }
  current = copy @level
  save.change(saved => saved.pause(current, kind))
}

// `seen` is the save that was showing when the player asked.
pub fn start_over(seen: Progress) {
  if @is_busy { return }
  current = seen.level()
  if save.change(saved => saved.start_over_as_seen(seen, current)) { clear_desk() }
}

pub fn open(level_id: Str, is_editing: Bool = false) {
  skip_trip()
  save.change(saved => saved.go_to(level_id, is_editing))
  clear_desk()
}

// Ends any walk and clears the desk, once the save has gone on to another village.
pub fn leave_village() {
  skip_trip()
  clear_desk()
}

fn clear_desk() {
  @chosen = none
  @address = none
}

// The letter comes back to the desk, ready to be posted again at a better moment.
pub fn undo() {
  if @is_busy { return }
  (seen, current) = (copy @shown, copy @level)
  letter = save.change(saved => saved.undo_as_seen(seen, current)) else return
  @chosen = letter.word
  @address = letter.plot
}

pub fn post() {
  if @is_busy { return }
  plot = @address else return
  (seen, current, sent) = (copy @shown, copy @level, @word)
  posted = save.change(saved => saved.post_as_seen(seen, current, sent, plot))
  if posted is some(delivery) { act_out(seen, delivery) }
}

action act_out(before: Progress, delivery: Delivery) {
  restart if running

  @trip = Trip { before, delivery }

  // The carrier has to be drawn at the post office before a step from there can be animated.
  await sleep(step_time / 2)
  for step in 1..=delivery.steps() {
    @trip = Trip { before, delivery, heading: step, reached: step - 1 }
    await sleep(step_time)
    @trip = Trip { before, delivery, heading: step, reached: step }
    if delivery.loss_at(step) is not none {
      sound.drip()
      await sleep(pause_time)
    }
  }

  sound.knock()
  await sleep(pause_time)
  end_trip()
}

pub fn skip_trip() {
  act_out.stop()
  end_trip()
}

fn end_trip() {
  ended = @trip.take() else return
  @address = none
  if @is_finished { sound.fanfare() }
  built = ended.delivery.arrives()
  if not ended.before.knows(built) {
    toasts.show("New in your album: {capitals(built)}. {built.caption}")
  }
}
