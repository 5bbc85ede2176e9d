// The moves of a game: Post it, Undo, Start over and Wait.
part of progress

// Returns what became of the letter, or none if it couldn't be posted. `seen` is the save that the
// preview was drawn from. If another tab has moved the game on since, nothing is sent.
pub fn Progress.post_as_seen(
  edit self,
  seen: Progress,
  level: Level,
  word: Word,
  plot: Plot,
) -> Delivery? {
  spec before = seen.game(level)
  spec shown = before.preview(word, plot)
  claim (result is not none)
    == (old self == seen
      and level.stock.has(word)
      and not level.is_finished(before.land)
      and shown is :accepted(_))

  claim result is not none or identical(self, old self)

  // The page acts out the delivery that it previewed, and then replays the save into a village that
  // has the previewed word.
  claim if result is some(delivery) {
    shown == :accepted(delivery)
      and delivery.goal() == plot
      and is_delivered(before, delivery, @game(level))
  }

  claim if result is not none { is_added(seen.journal(level), word, plot, @journal(level)) }
  claim keeps_other_levels(old self, level, self)
  claim if old @kept.get(level.id) is some(village) {
    @kept.get(level.id) is some(now) and is_same_or_bettered(village, now)
  } else {
    not @kept.has(level.id)
  }

  // The album gains the word that was built, and no other.
  claim every other: Word {
    @knows(other) == (old @knows(other) or result?.arrives() == other)
  }

  // The letter that finishes a village earns its seal, unless the player has a gold one already.
  claim @seal(level)
    == if result is none or not level.is_finished(@game(level).land) {
      old @seal(level)
    } else if (if level.par is some(par) { @game(level).letters_sent <= par })
        or old @seal(level) == :gold {
          some(Seal.gold)
        } else {
          some(Seal.red)
        }

  if self != seen { return none }
  var game = @game(level)
  if not level.can_order(game.land, word) { return none }
  :accepted(delivery) = game.preview(word, plot) else return none
  _ = game.post(word, plot)

  @journals.get_or_insert(level.id, Journal {}).add(word, plot)
  proof journal.replays_as_previewed(seen.journal(level), word, plot, @journal(level), level)
  if not @knows(delivery.arrives()) { @accidents.push(delivery.arrives()) }
  if level.is_finished(game.land) {
    @fewest_letters[level.id] = min(@best(level) else game.letters_sent, game.letters_sent)
    letters = copy @journal(level).letters
    if edit @kept.get(level.id) is some(village) { village.record(letters) }
  }

  delivery
}

// Returns the letter that was taken back. Like a preview, it has to be the one that the player saw.
pub fn Progress.undo_as_seen(edit self, seen: Progress, level: Level) -> Letter? {
  claim result == if old self == seen { seen.journal(level).letters.last() } else { none }
  claim result is not none or identical(self, old self)
  claim result is none or changes_only_journal(old self, level, :undo, self)

  if self != seen { return none }
  letter = copy (try seen.journal(level).letters.last())
  @change_journal(level, :undo)
  letter
}

// Returns false, and clears nothing, if the save isn't the one that the player agreed to clear.
pub fn Progress.start_over_as_seen(edit self, seen: Progress, level: Level) -> Bool {
  claim result == (old self == seen)
  claim result or identical(self, old self)
  claim not result or changes_only_journal(old self, level, :start_over, self)

  if self != seen { return false }
  @change_journal(level, :start_over)
  true
}

pub fn Progress.pause(edit self, level: Level, pause: Pause) {
  claim changes_only_journal(old self, level, :pause(pause), self)

  // This isn't told what the player saw, so it mustn't take a letter away.
  claim @journal(level).letters == old @journal(level).letters

  @change_journal(level, :pause(pause))
}

fn Progress.change_journal(edit self, level: Level, change: Change) {
  claim changes_only_journal(old self, level, change, self)

  @journals.get_or_insert(level.id, Journal {}).apply(change)
}

// Wait, Undo and Start over leave the album, the seals and the other levels as they are.
spec fn changes_only_journal(
  before: Progress,
  level: Level,
  change: Change,
  after: Progress,
) -> Bool {
  is_changed(before.journal(level), change, after.journal(level))
    and keeps_other_levels(before, level, after)
    and after.accidents == before.accidents
    and identical(after.kept, before.kept)
    and identical(after.fewest_letters, before.fewest_letters)
}

spec fn keeps_other_levels(before: Progress, level: Level, after: Progress) -> Bool {
  after.level_id == before.level_id and keeps_all_but(before, level.id, after)
}
