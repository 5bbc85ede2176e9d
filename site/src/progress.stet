// All that's saved: each level's journal, the best results, and the album.
import json { Json }
import ./delivery { Delivery }
import ./game { Game }
import ./grid { Plot }
import ./journal { Change, Journal, Letter }
import ./level { Level }
import ./words { Word }

pub data Progress {
  level_id: Text = "first_post",
  journals: Map<Text, Journal> = Map(),
  fewest_letters: Map<Text, Int> = Map(),
  accidents: List<Word> = [],
}

Progress is Json

pub type Seal = red | gold

pub fn seal_for(level: Level, letters: Int) -> Seal {
  if letters <= level.par { :gold } else { :red }
}

pub fn Progress.journal(self, level: Level) -> Journal { @journals.get(level.id) else Journal {} }

pub fn Progress.game(self, level: Level) -> Game { @journal(level).replay(level) }

// The fewest letters that the level has been finished with. A save may have been edited, so a
// result that nobody could get is ignored. Each wish takes a letter, and free play has no finish.
fn Progress.best(self, level: Level) -> Int? {
  letters = try @fewest_letters.get(level.id)
  if level.is_free_play() or letters < level.wishes.size { none } else { letters }
}

pub fn Progress.seal(self, level: Level) -> Seal? { seal_for(level, try @best(level)) }

// The album starts with the stocked words, and gains each accident that's built.
pub fn Progress.knows(self, word: Word) -> Bool { word.is_stocked or @accidents.has(word) }

// This goes by the vocabulary, since an edited save may repeat a word, or list one that's stocked.
pub fn Progress.accidents_found(self) -> Int {
  Word.all.count(word => not word.is_stocked and @knows(word))
}

// `seen` is the save that the preview was drawn from. If another tab has moved the game on since,
// that preview is out of date, so nothing is sent.
pub fn Progress.post_as_seen(
  edit self,
  seen: Progress,
  level: Level,
  word: Word,
  plot: Plot,
) -> Delivery? {
  claim if old self != seen { result is none and identical(self, old self) }

  if self == seen { @post(level, word, plot) } else { none }
}

// Returns the letter that was taken back. Like a preview, it has to be the one that the player saw.
pub fn Progress.undo_as_seen(edit self, seen: Progress, level: Level) -> Letter? {
  claim result == if old self == seen { seen.journal(level).letters.last() } else { none }
  claim result is not none or identical(self, old self)

  if self != seen { return none }
  letter = copy (try seen.journal(level).letters.last())
  @change_journal(level, :undo)
  letter
}

// Returns what became of the letter, or none if it couldn't be posted.
fn Progress.post(edit self, level: Level, word: Word, plot: Plot) -> Delivery? {
  var game = @game(level)
  if not level.can_order(game.land, word) { return none }
  :accepted(delivery) = game.preview(word, plot) else return none
  _ = game.post(word, plot)

  @journals.get_or_insert(level.id, Journal {}).add(word, plot)
  if not @knows(delivery.arrives()) { @accidents.push(delivery.arrives()) }
  if level.is_finished(game.land) {
    @fewest_letters[level.id] = min(@best(level) else game.letters_sent, game.letters_sent)
  }

  delivery
}

pub fn Progress.change_journal(edit self, level: Level, change: Change) {
  @journals.get_or_insert(level.id, Journal {}).apply(change)
}
