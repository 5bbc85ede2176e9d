// What the player has done in one level. The village is worked out from this, so Undo only has to
// forget a letter, and nothing that's saved can describe a village that breaks the rules.
import ./game { Game }
import ./grid { Plot, columns }
import ./level { Level }
import ./words { Word }

// `waits` is how long the player waited before posting it.
pub data Letter { word: Word, plot: Plot, waits: u32 }

// `waits` is how long the player has waited since the last letter.
pub data Journal { letters: List<Letter> = [], waits: u32 = 0 }

pub fn Journal.replay(self, level: Level) -> Game {
  var game = level.start()
  for letter in @letters {
    game.wait(letter.waits)

    if game.land.is_listed(letter.plot) {
      // The first release let a letter replace an old boat. Its walk still has to take its time, or
      // the letters after it would meet other weather.
      game.walk_in_vain(letter.plot)
    } else if level.can_order(game.land, letter.word) {
      // A letter can only be refused here if the save was edited, or the level has changed.
      _ = game.post(letter.word, letter.plot)
    }
  }

  game.wait(@waits)
  game
}

pub fn Journal.add(edit self, word: Word, plot: Plot) {
  @letters.push(Letter { word, plot, waits: @waits })
  @waits = 0
}

// What the player can do besides posting a letter.
pub type Change = wait | unwait | undo | start_over

pub fn Journal.apply(edit self, change: Change) {
  match change {
    // The weather repeats after a lap of the map, so a full count can drop one to make room.
    :wait => if @waits < u32.max_value() { @waits += 1 } else { @waits -= columns - 1 }
    :unwait => if @waits > 0 { @waits -= 1 }
    :undo => @undo()
    :start_over => self = Journal {}
  }
}

// Goes back to the moment before the last letter was posted.
fn Journal.undo(edit self) {
  letter = @letters.pop() else return
  @waits = letter.waits
}

pub proof fn undo_takes_back_a_letter(before: Journal, word: Word, plot: Plot) {
  claim added_and_undone(before, word, plot) == before
}

fn added_and_undone(before: Journal, word: Word, plot: Plot) -> Journal {
  var journal = before
  journal.add(word, plot)
  journal.undo()
  journal
}
