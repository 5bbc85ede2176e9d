// All that's saved: each level's journal, the best results, and the album.
import json { Json }
import ./delivery { Delivery }
import ./game { Game }
import ./grid { Plot }
import ./journal { Change, Journal }
import ./level { Level }
import ./words { Word }

pub data Progress {
  level_id: Text = "first_post",
  journals: Map<Text, Journal> = Map(),
  fewest_letters: Map<Text, Int> = Map(),
  accidents: List<Word> = [],
}

Progress is Json

pub type Seal = red | gold

pub fn seal_for(level: Level, letters: Int) -> Seal {
  if letters <= level.par { :gold } else { :red }
}

pub fn Progress.journal(self, level: Level) -> Journal { @journals.get(level.id) else Journal {} }

pub fn Progress.game(self, level: Level) -> Game { @journal(level).replay(level) }

pub fn Progress.seal(self, level: Level) -> Seal? {
  seal_for(level, try @fewest_letters.get(level.id))
}

// The album starts with the stocked words, and gains each accident that's built.
pub fn Progress.knows(self, word: Word) -> Bool { word.is_stocked or @accidents.has(word) }

// Returns what became of the letter, or none if it couldn't be posted.
pub fn Progress.post(edit self, level: Level, word: Word, plot: Plot) -> Delivery? {
  var game = @game(level)
  if level.is_finished(game.land) or not level.stock.has(word) { return none }
  :accepted(delivery) = game.preview(word, plot) else return none
  _ = game.post(word, plot)

  @journals.get_or_insert(level.id, Journal {}).add(word, plot)
  if not @knows(delivery.arrives()) { @accidents.push(delivery.arrives()) }
  if level.is_finished(game.land) {
    edit fewest = @fewest_letters.get_or_insert(level.id, game.letters_sent)
    fewest = min(fewest, game.letters_sent)
  }

  delivery
}

pub fn Progress.change_journal(edit self, level: Level, change: Change) {
  @journals.get_or_insert(level.id, Journal {}).apply(change)
}
