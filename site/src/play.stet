// The page's state. The views read it, and change it only through the functions here.
import storage
import ./grid { Plot, plot_at }
import ./journal { Change }
import ./levels
import ./progress { Progress }
import ./words { Word }

live store = storage.slot("rain-on-the-plans", Progress {})

pub live shown = @store.value
pub live level = levels.named(@shown.level_id)
pub live journal = @shown.journal(@level)
pub live game = @journal.replay(@level)

var chosen: Word? = none

// A new player finds the first letter already addressed, and about to go wrong.
pub var address: Plot? = if @store.found is none { plot_at("F3") } else { none }

pub live word = if @chosen is some(word) and @level.stock.has(word) {
  word
} else {
  @level.stock[0]
}

pub live preview = @address.map(plot => @game.preview(@word, plot))
pub live delivery = if @preview is some(:accepted(delivery)) { some(delivery) } else { none }

pub fn choose(next: Word) { @chosen = next }
pub fn aim(plot: Plot) { @address = plot }

pub fn wait() { change_journal(:wait) }
pub fn unwait() { change_journal(:unwait) }

// The letter comes back to the desk, ready to be posted again at a better moment.
pub fn undo() {
  letter = copy (@journal.letters.last() else return)
  change_journal(:undo)
  @chosen = letter.word
  @address = letter.plot
}

fn change_journal(change: Change) {
  current = copy @level
  @store.change(saved => saved.change_journal(current, change))
}

pub fn post() {
  plot = @address else return
  (seen, current, sent) = (copy @shown, copy @level, @word)

  // If another tab has just moved the game on, the preview was out of date, so nothing is sent.
  posted =
    @store.change(saved => if saved == seen { saved.post(current, sent, plot) } else { none })
  if posted is not none { @address = none }
}
