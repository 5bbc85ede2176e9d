// What the player has done in one level. The village is worked out from this, so Undo only has to
// forget a letter, and nothing that's saved can describe a village that breaks the rules.
import ./game { Game, is_delivered, is_same_game, scenery_changes_no_preview }
import ./grid { Plot, columns }
import ./land { Land }
import ./level { Level, is_same_puzzle, one_wish_at_a_time }
import ./route
import ./words { Word }

// `waits` is how long the player waited before posting it.
pub data Letter { word: Word, plot: Plot, waits: u32 }

pub fn posts_to(letters: [Letter], plot: Plot) -> Bool {
  letters.any(letter => letter.plot == plot)
}

// `waits` is how long the player has waited since the last letter.
pub data Journal { letters: List<Letter> = [], waits: u32 = 0 }

pub fn Journal.replay(self, level: Level) -> Game {
  claim after_letters(level, @letters) is some(game)
    and result == waited(game, @waits)
    and result == Game { ..game, time: game.time + @waits }

  // Whatever has been saved, the post office, the old scenery and the rivers are where they were.
  claim result.showers == level.showers and keeps_landscape(level.land, result.land)

  // Each wish that's met has cost a letter.
  claim level.wishes_met(result.land) <= result.letters_sent

  var game = level.start()
  for at, letter in @letters {
    invariant after_letters(level, @letters[..at]) == game
    invariant game.showers == level.showers and keeps_landscape(level.land, game.land)

    game = resent(level, waited(game, letter.waits), letter.word, letter.plot)
  }

  waited(game, @waits)
}

spec fn after_letters(level: Level, letters: [Letter]) -> Game? {
  last = letters.last() else return level.start()
  after_letter(level, try after_letters(level, letters[..letters.size - 1]), last)
}

// This is optional for the sake of the proofs, to which it's none if the call doesn't return.
fn after_letter(level: Level, game: Game, letter: Letter) -> Game? {
  resent(level, waited(game, letter.waits), letter.word, letter.plot)
}

spec fn keeps_landscape(first: Land, now: Land) -> Bool {
  now.post_office == first.post_office and every plot: Plot {
    now.cells[plot].ground == first.cells[plot].ground
      and now.cells[plot].is_listed == first.cells[plot].is_listed
      and (not first.is_scenery(plot) or now.cells[plot].tile == first.cells[plot].tile)
  }
}

fn waited(take game: Game, steps: u32) -> Game {
  game.wait(steps)
  game
}

// A saved letter can only be turned away if the save was edited, or the rules have changed.
fn resent(level: Level, take game: Game, word: Word, plot: Plot) -> Game {
  spec is_ordered = level.can_order(old game.land, word)
  claim is_ordered or result == old game
  claim level.wishes_met(result.land) - level.wishes_met(old game.land)
    <= result.letters_sent - old game.letters_sent
  claim if is_ordered and (old game).preview(word, plot) is :accepted(delivery) {
    is_delivered(old game, delivery, result)
  }

  if not level.can_order(game.land, word) { return game }
  if game.land.is_listed(plot) {
    // The first release let a letter replace an old boat. Its walk still has to take its time, or
    // the letters after it would meet other weather.
    game.walk_in_vain(plot)
  } else {
    _ = game.post(word, plot)
    proof one_wish_at_a_time(level, old game.land, plot, game.land)
  }

  game
}

// A player who starts afresh, and waits as each letter says, finds that it can be posted. After the
// last, the village is finished, and has counted just these letters.
pub spec fn solves(level: Level, letters: [Letter]) -> Bool {
  are_all_posted(level, letters)
    and after_letters(level, letters) is some(game)
    and level.is_finished(game.land)
    and game.letters_sent == letters.size
}

spec fn are_all_posted(level: Level, letters: [Letter]) -> Bool {
  last = letters.last() else return true
  earlier = letters[..letters.size - 1]
  are_all_posted(level, earlier)
    and after_letters(level, earlier) is some(game)
    and can_post(level, waited(game, last.waits), last)
}

proof fn earlier_are_posted(level: Level, letters: [Letter], count: Int) {
  require 0 <= count <= letters.size
  claim not are_all_posted(level, letters) or are_all_posted(level, letters[..count])

  if count < letters.size {
    earlier_are_posted(level, letters[..letters.size - 1], count)
  }
}

// This is just when `Progress.post_as_seen` sends a letter.
spec fn can_post(level: Level, game: Game, letter: Letter) -> Bool {
  level.can_order(game.land, letter.word) and game.preview(letter.word, letter.plot) is :accepted(_)
}

// A replay passes over a letter that couldn't have been posted, but this doesn't.
pub fn is_solution(level: Level, letters: [Letter]) -> Bool {
  claim result == solves(level, letters)

  var game = level.start()
  for at, letter in letters {
    invariant after_letters(level, letters[..at]) == game and game.letters_sent == at
    invariant are_all_posted(level, letters[..at])

    // If this letter can't be posted, then nor can they all.
    proof earlier_are_posted(level, letters, at + 1)
    game.wait(letter.waits)
    if not level.can_order(game.land, letter.word) { return false }
    if not game.post(letter.word, letter.plot) { return false }
  }

  level.is_finished(game.land)
}

// The weather repeats after a lap of the map, so whole laps of waiting change nothing.
pub fn without_laps(letters: [Letter]) -> List<Letter> {
  letters.map(letter => Letter { ..letter, waits: letter.waits % columns })
}

pub fn Journal.add(edit self, word: Word, plot: Plot) {
  claim is_added(old self, word, plot, self)

  @letters.push(Letter { word, plot, waits: @waits })
  @waits = 0
}

pub spec fn is_added(before: Journal, word: Word, plot: Plot, after: Journal) -> Bool {
  after.letters == before.letters + [Letter { word, plot, waits: before.waits }]
    and after.waits == 0
}

// Replaying a journal that has one more letter builds what that letter's preview showed.
pub proof fn replays_as_previewed(
  before: Journal,
  word: Word,
  plot: Plot,
  after: Journal,
  level: Level,
) {
  require is_added(before, word, plot, after)

  claim if before.replay(level) returns game and after.replay(level) returns next {
    if level.can_order(game.land, word) and game.preview(word, plot) returns :accepted(delivery) {
      is_delivered(game, delivery, next)
    }
  }
}

// Letters that go elsewhere build what they did, whatever scenery a plot has, and the weather is
// the same afterwards. If they were a solution, they still are.
pub proof fn scenery_changes_no_replay(journal: Journal, before: Level, plot: Plot, after: Level) {
  require is_same_puzzle(before, plot, after) and not posts_to(journal.letters, plot)
  claim if journal.replay(before) returns first and journal.replay(after) returns second {
    is_same_game(first, plot, second)
      and first.land.cells[plot] == before.land.cells[plot]
      and solves(after, journal.letters) == solves(before, journal.letters)
  }

  scenery_changes_no_letters(journal.letters, before, plot, after)
}

proof fn scenery_changes_no_letters(letters: [Letter], before: Level, plot: Plot, after: Level) {
  require is_same_puzzle(before, plot, after) and not posts_to(letters, plot)
  claim if after_letters(before, letters) is some(first)
      and after_letters(after, letters) is some(second) {
    is_same_game(first, plot, second)
      and first.land.cells[plot] == before.land.cells[plot]
      and are_all_posted(after, letters) == are_all_posted(before, letters)
  }

  if letters.last() is some(last) {
    earlier = letters[..letters.size - 1]
    scenery_changes_no_letters(earlier, before, plot, after)
    if after_letters(before, earlier) is some(first)
        and after_letters(after, earlier) is some(second) {
      scenery_changes_no_letter(last, before, first, plot, after, second)
    }
  }
}

proof fn scenery_changes_no_letter(
  letter: Letter,
  before: Level,
  first: Game,
  plot: Plot,
  after: Level,
  second: Game,
) {
  require is_same_puzzle(before, plot, after) and is_same_game(first, plot, second)
  require letter.plot != plot
  claim if after_letter(before, first, letter) is some(one)
      and after_letter(after, second, letter) is some(other) {
    is_same_game(one, plot, other)
      and one.land.cells[plot] == first.land.cells[plot]
      and can_post(after, waited(second, letter.waits), letter)
        == can_post(before, waited(first, letter.waits), letter)
  }

  prove after.is_finished(second.land) == before.is_finished(first.land)

  route.scenery_changes_no_route(first.land, plot, second.land)
  if waited(first, letter.waits) returns one and waited(second, letter.waits) returns other {
    scenery_changes_no_preview(one, plot, other, letter.word, letter.plot)
  }
}

pub type Pause = wait | unwait

// What the player can do besides posting a letter.
pub type Change = pause(Pause) | undo | start_over

pub fn Journal.apply(edit self, change: Change) {
  claim never panics
  claim is_changed(old self, change, self)

  match change {
    // The weather repeats after a lap of the map, so a full count can drop one to make room.
    :pause(:wait) => if @waits < u32.max_value() { @waits += 1 } else { @waits -= columns - 1 }
    :pause(:unwait) => if @waits > 0 { @waits -= 1 }
    :undo => @undo()
    :start_over => self = Journal {}
  }
}

pub spec fn is_changed(before: Journal, change: Change, after: Journal) -> Bool {
  match change {
    :pause(:wait) => after.letters == before.letters
      and after.waits > 0
      and after.waits % columns == (before.waits + 1) % columns
    :pause(:unwait) => after.letters == before.letters and after.waits == max(before.waits - 1, 0)
    :undo => if before.letters.last() is some(last) {
      after.letters + [last] == before.letters and after.waits == last.waits
    } else {
      after == before
    }
    :start_over => after.letters.is_empty() and after.waits == 0
  }
}

// Waiting is free. It builds nothing and costs no letter, and only the weather's clock differs.
pub proof fn waits_only_move_the_weather(before: Journal, after: Journal, level: Level) {
  require after.letters == before.letters
  claim if before.replay(level) returns game and after.replay(level) returns next {
    next == Game { ..game, time: next.time } and next.time - game.time == after.waits - before.waits
  }
}

// Goes back to the moment before the last letter was posted.
fn Journal.undo(edit self) {
  letter = @letters.pop() else return
  @waits = letter.waits
}
