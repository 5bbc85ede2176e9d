// All that's saved: each level's journal, the best results, and the album.
import json { Json }
import ./delivery { Delivery }
import ./game { Game, is_delivered }
import ./grid { Plot }
import ./journal { Change, Journal, Letter, Pause, is_added, is_changed }
import ./level { Level }
import ./words { Word }

// The fields that the claims are about are private, so the page can't go round the functions here.
pub type Progress {
  pub level_id: Text = "first_post",
  journals: Map<Text, Journal> = Map(),
  fewest_letters: Map<Text, Int> = Map(),
  accidents: List<Word> = [],
}

pub Progress is Json

pub fn Progress.new() -> Progress {
  // The other claims only say how the seals and the album change, so these say how they start.
  claim every level: Level { result.seal(level) is none }
  claim every word: Word { result.knows(word) == word.is_stocked }

  Progress {}
}

pub type Seal = red | gold

pub fn seal_for(level: Level, letters: Int) -> Seal {
  if letters <= level.par { :gold } else { :red }
}

pub fn Progress.journal(self, level: Level) -> Journal { @journals.get(level.id) else Journal {} }

pub fn Progress.game(self, level: Level) -> Game {
  // The page replays the journal itself, so this ties the claims below to what it draws.
  claim result == @journal(level).replay(level)

  @journal(level).replay(level)
}

// The fewest letters that the level has been finished with. A save may have been edited, so a
// result that nobody could get is ignored. Each wish takes a letter, and free play has no finish.
fn Progress.best(self, level: Level) -> Int? {
  letters = try @fewest_letters.get(level.id)
  if level.is_free_play() or letters < level.wishes.size { none } else { letters }
}

pub fn Progress.seal(self, level: Level) -> Seal? { seal_for(level, try @best(level)) }

// The album starts with the stocked words, and gains each accident that's built.
pub fn Progress.knows(self, word: Word) -> Bool { word.is_stocked or @accidents.has(word) }

// This goes by the vocabulary, since an edited save may repeat a word, or list one that's stocked.
pub fn Progress.accidents_found(self) -> Int {
  claim result == Word.all.count(word => not word.is_stocked and @accidents.has(word))
  claim result <= Word.all.count(word => not word.is_stocked)

  Word.all.count(word => not word.is_stocked and @knows(word))
}

// Returns what became of the letter, or none if it couldn't be posted. `seen` is the save that the
// preview was drawn from. If another tab has moved the game on since, nothing is sent.
pub fn Progress.post_as_seen(
  edit self,
  seen: Progress,
  level: Level,
  word: Word,
  plot: Plot,
) -> Delivery? {
  spec before = seen.game(level)
  spec shown = before.preview(word, plot)
  claim (result is not none)
    == (old self == seen
      and level.stock.has(word)
      and not level.is_finished(before.land)
      and shown is :accepted(_))

  claim result is not none or identical(self, old self)

  // The page acts out the delivery that it previewed, and then replays the save into a village that
  // has the previewed word.
  claim if result is some(delivery) {
    shown == :accepted(delivery)
      and delivery.goal() == plot
      and is_delivered(before, delivery, @game(level))
  }

  claim if result is not none { is_added(seen.journal(level), word, plot, @journal(level)) }
  claim keeps_other_levels(old self, level, self)

  // The album gains the word that was built, and no other.
  claim every other: Word {
    @knows(other) == (old @knows(other) or result?.arrives() == other)
  }

  // The letter that finishes a village earns its seal, unless the player has a gold one already.
  claim @seal(level)
    == if result is none or not level.is_finished(@game(level).land) {
      old @seal(level)
    } else if @game(level).letters_sent <= level.par or old @seal(level) == :gold {
      some(Seal.gold)
    } else {
      some(Seal.red)
    }

  if self != seen { return none }
  var game = @game(level)
  if not level.can_order(game.land, word) { return none }
  :accepted(delivery) = game.preview(word, plot) else return none
  _ = game.post(word, plot)

  @journals.get_or_insert(level.id, Journal {}).add(word, plot)
  proof journal.replays_as_previewed(seen.journal(level), word, plot, @journal(level), level)
  if not @knows(delivery.arrives()) { @accidents.push(delivery.arrives()) }
  if level.is_finished(game.land) {
    @fewest_letters[level.id] = min(@best(level) else game.letters_sent, game.letters_sent)
  }

  delivery
}

spec fn keeps_other_levels(before: Progress, level: Level, after: Progress) -> Bool {
  after.level_id == before.level_id and every id: Text {
    id == level.id
      or (after.journals.get(id) == before.journals.get(id)
        and after.fewest_letters.get(id) == before.fewest_letters.get(id))
  }
}

// Returns the letter that was taken back. Like a preview, it has to be the one that the player saw.
pub fn Progress.undo_as_seen(edit self, seen: Progress, level: Level) -> Letter? {
  claim result == if old self == seen { seen.journal(level).letters.last() } else { none }
  claim result is not none or identical(self, old self)
  claim result is none or changes_only_journal(old self, level, :undo, self)

  if self != seen { return none }
  letter = copy (try seen.journal(level).letters.last())
  @change_journal(level, :undo)
  letter
}

// Returns false, and clears nothing, if the save isn't the one that the player agreed to clear.
pub fn Progress.start_over_as_seen(edit self, seen: Progress, level: Level) -> Bool {
  claim result == (old self == seen)
  claim result or identical(self, old self)
  claim not result or changes_only_journal(old self, level, :start_over, self)

  if self != seen { return false }
  @change_journal(level, :start_over)
  true
}

pub fn Progress.pause(edit self, level: Level, pause: Pause) {
  claim changes_only_journal(old self, level, :pause(pause), self)

  // This isn't told what the player saw, so it mustn't take a letter away.
  claim @journal(level).letters == old @journal(level).letters

  @change_journal(level, :pause(pause))
}

fn Progress.change_journal(edit self, level: Level, change: Change) {
  claim changes_only_journal(old self, level, change, self)

  @journals.get_or_insert(level.id, Journal {}).apply(change)
}

// Wait, Undo and Start over leave the album, the seals and the other levels as they are.
spec fn changes_only_journal(
  before: Progress,
  level: Level,
  change: Change,
  after: Progress,
) -> Bool {
  is_changed(before.journal(level), change, after.journal(level))
    and keeps_other_levels(before, level, after)
    and after.accidents == before.accidents
    and identical(after.fewest_letters, before.fewest_letters)
}

// Undo brings back the village, the weather and the count of letters from just before the letter
// was posted, however the player has waited since.
pub proof fn undo_restores_the_village(
  before: Progress,
  level: Level,
  word: Word,
  plot: Plot,
  pauses: [Pause],
) {
  claim if posted_and_undone(before, level, word, plot, pauses) returns some(after) {
    after.game(level) == before.game(level)
  }
}

fn posted_and_undone(
  before: Progress,
  level: Level,
  word: Word,
  plot: Plot,
  pauses: [Pause],
) -> Progress? {
  claim if result is some(after) { after.journal(level) == before.journal(level) }

  var progress = copy before
  _ = try progress.post_as_seen(before, level, word, plot)
  spec letters = progress.journal(level).letters
  for pause in pauses {
    invariant progress.journal(level).letters == letters

    progress.pause(level, pause)
  }

  seen = copy progress
  _ = progress.undo_as_seen(seen, level)
  progress
}
