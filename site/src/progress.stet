// All that's saved: each level's journal, the best results, the album, and the villages that the
// player has made or been sent.
import json { Json }
import ./delivery { Delivery }
import ./design { Design, Edit, Fault }
import ./game { Game, is_delivered }
import ./grid { Plot }
import ./journal {
  Change, Journal, Letter, Pause, is_added, is_changed, posts_to, solves, without_laps,
}
import ./level { Level }
import ./levels
import ./link
import ./village { TitleFault, Village, is_same_or_bettered, title_fault }
import ./words { Word }

// The fields that the claims are about are private, so the page can't go round the functions here.
pub type Progress {
  pub readonly level_id: Text = "first_post",
  journals: Map<Text, Journal> = Map(),
  fewest_letters: Map<Text, Int> = Map(),
  accidents: List<Word> = [],
  pub readonly kept: Map<Text, Village> = Map(),
  last_kept_number: Int = 0,
  is_editing: Bool = false,
  pub readonly taken_in: List<Text> = [],
}

pub Progress is Json

pub fn Progress.new() -> Progress {
  // The other claims only say how the seals and the album change, so these say how they start.
  claim every level: Level { result.seal(level) is none }
  claim every word: Word { result.knows(word) == word.is_stocked }

  Progress {}
}

pub type Seal = red | gold

pub fn seal_for(level: Level, letters: Int) -> Seal {
  if level.par is some(par) and letters > par { :red } else { :gold }
}

// The level that's being played. A draft that isn't ready for that gives way to the first.
pub fn Progress.level(self) -> Level {
  if @kept.get(@level_id) is some(village) and village.is_playable() {
    village.level(@level_id)
  } else {
    levels.named(@level_id)
  }
}

pub fn Progress.journal(self, level: Level) -> Journal { @journals.get(level.id) else Journal {} }

pub fn Progress.game(self, level: Level) -> Game {
  // The page replays the journal itself, so this ties the claims below to what it draws.
  claim result == @journal(level).replay(level)

  @journal(level).replay(level)
}

// The fewest letters that the level has been finished with. A save may have been edited, so a
// result that nobody could get is ignored. Each wish takes a letter, and free play has no finish.
fn Progress.best(self, level: Level) -> Int? {
  letters = try @fewest_letters.get(level.id)
  if level.is_free_play() or letters < level.wishes.size { none } else { letters }
}

pub fn Progress.seal(self, level: Level) -> Seal? { seal_for(level, try @best(level)) }

// The album starts with the stocked words, and gains each accident that's built.
pub fn Progress.knows(self, word: Word) -> Bool { word.is_stocked or @accidents.has(word) }

// This goes by the vocabulary, since an edited save may repeat a word, or list one that's stocked.
pub fn Progress.accidents_found(self) -> Int {
  claim result == Word.all.count(word => not word.is_stocked and @accidents.has(word))
  claim result <= Word.all.count(word => not word.is_stocked)

  Word.all.count(word => not word.is_stocked and @knows(word))
}

// Returns what became of the letter, or none if it couldn't be posted. `seen` is the save that the
// preview was drawn from. If another tab has moved the game on since, nothing is sent.
pub fn Progress.post_as_seen(
  edit self,
  seen: Progress,
  level: Level,
  word: Word,
  plot: Plot,
) -> Delivery? {
  spec before = seen.game(level)
  spec shown = before.preview(word, plot)
  claim (result is not none)
    == (old self == seen
      and level.stock.has(word)
      and not level.is_finished(before.land)
      and shown is :accepted(_))

  claim result is not none or identical(self, old self)

  // The page acts out the delivery that it previewed, and then replays the save into a village that
  // has the previewed word.
  claim if result is some(delivery) {
    shown == :accepted(delivery)
      and delivery.goal() == plot
      and is_delivered(before, delivery, @game(level))
  }

  claim if result is not none { is_added(seen.journal(level), word, plot, @journal(level)) }
  claim keeps_other_levels(old self, level, self)
  claim if old @kept.get(level.id) is some(village) {
    @kept.get(level.id) is some(now) and is_same_or_bettered(village, now)
  } else {
    not @kept.has(level.id)
  }

  // The album gains the word that was built, and no other.
  claim every other: Word {
    @knows(other) == (old @knows(other) or result?.arrives() == other)
  }

  // The letter that finishes a village earns its seal, unless the player has a gold one already.
  claim @seal(level)
    == if result is none or not level.is_finished(@game(level).land) {
      old @seal(level)
    } else if (if level.par is some(par) { @game(level).letters_sent <= par })
        or old @seal(level) == :gold {
          some(Seal.gold)
        } else {
          some(Seal.red)
        }

  if self != seen { return none }
  var game = @game(level)
  if not level.can_order(game.land, word) { return none }
  :accepted(delivery) = game.preview(word, plot) else return none
  _ = game.post(word, plot)

  @journals.get_or_insert(level.id, Journal {}).add(word, plot)
  proof journal.replays_as_previewed(seen.journal(level), word, plot, @journal(level), level)
  if not @knows(delivery.arrives()) { @accidents.push(delivery.arrives()) }
  if level.is_finished(game.land) {
    @fewest_letters[level.id] = min(@best(level) else game.letters_sent, game.letters_sent)
    letters = copy @journal(level).letters
    if edit @kept.get(level.id) is some(village) { village.record(letters) }
  }

  delivery
}

spec fn keeps_other_levels(before: Progress, level: Level, after: Progress) -> Bool {
  after.level_id == before.level_id and keeps_all_but(before, level.id, after)
}

// Every other village is as it was, with its letters and its best result.
spec fn keeps_all_but(before: Progress, changed: Str, after: Progress) -> Bool {
  every id: Text { id == changed or keeps_village(before, id, after) }
}

spec fn keeps_village(before: Progress, id: Str, after: Progress) -> Bool {
  after.kept.get(id) == before.kept.get(id)
    and after.journals.get(id) == before.journals.get(id)
    and after.fewest_letters.get(id) == before.fewest_letters.get(id)
}

// Returns the letter that was taken back. Like a preview, it has to be the one that the player saw.
pub fn Progress.undo_as_seen(edit self, seen: Progress, level: Level) -> Letter? {
  claim result == if old self == seen { seen.journal(level).letters.last() } else { none }
  claim result is not none or identical(self, old self)
  claim result is none or changes_only_journal(old self, level, :undo, self)

  if self != seen { return none }
  letter = copy (try seen.journal(level).letters.last())
  @change_journal(level, :undo)
  letter
}

// Returns false, and clears nothing, if the save isn't the one that the player agreed to clear.
pub fn Progress.start_over_as_seen(edit self, seen: Progress, level: Level) -> Bool {
  claim result == (old self == seen)
  claim result or identical(self, old self)
  claim not result or changes_only_journal(old self, level, :start_over, self)

  if self != seen { return false }
  @change_journal(level, :start_over)
  true
}

pub fn Progress.pause(edit self, level: Level, pause: Pause) {
  claim changes_only_journal(old self, level, :pause(pause), self)

  // This isn't told what the player saw, so it mustn't take a letter away.
  claim @journal(level).letters == old @journal(level).letters

  @change_journal(level, :pause(pause))
}

fn Progress.change_journal(edit self, level: Level, change: Change) {
  claim changes_only_journal(old self, level, change, self)

  @journals.get_or_insert(level.id, Journal {}).apply(change)
}

// Wait, Undo and Start over leave the album, the seals and the other levels as they are.
spec fn changes_only_journal(
  before: Progress,
  level: Level,
  change: Change,
  after: Progress,
) -> Bool {
  is_changed(before.journal(level), change, after.journal(level))
    and keeps_other_levels(before, level, after)
    and after.accidents == before.accidents
    and identical(after.kept, before.kept)
    and identical(after.fewest_letters, before.fewest_letters)
}

// Undo brings back the village, the weather and the count of letters from just before the letter
// was posted, however the player has waited since.
pub proof fn undo_restores_the_village(
  before: Progress,
  level: Level,
  word: Word,
  plot: Plot,
  pauses: [Pause],
) {
  claim if posted_and_undone(before, level, word, plot, pauses) returns some(after) {
    after.game(level) == before.game(level)
  }
}

fn posted_and_undone(
  before: Progress,
  level: Level,
  word: Word,
  plot: Plot,
  pauses: [Pause],
) -> Progress? {
  claim if result is some(after) { after.journal(level) == before.journal(level) }

  var progress = copy before
  _ = try progress.post_as_seen(before, level, word, plot)
  spec letters = progress.journal(level).letters
  for pause in pauses {
    invariant progress.journal(level).letters == letters

    progress.pause(level, pause)
  }

  seen = copy progress
  _ = progress.undo_as_seen(seen, level)
  progress
}

pub const max_kept = 30

pub fn Progress.has_room(self) -> Bool { @kept.size < max_kept }

// Starts a draft, and goes to edit it. Returns false if there's no room.
pub fn Progress.make(edit self, title: Str, start: Design) -> Bool {
  claim result == (old @kept.size < 30)
  claim result or identical(self, old self)
  claim not result or gains_village(old self, Village { title, design: start }, self)

  if not @has_room() { return false }
  @keep(Village { title, design: start })
  @is_editing = true
  true
}

// Goes to the village from a link, which is added unless it's been received before. Returns false
// if there's no room for it.
pub fn Progress.receive(edit self, village: Village) -> Bool {
  proved require village.is_received and link.is_fit_to_send(village)
  spec is_known = any _, other in old @kept { other == village }
  claim result == (is_known or old @kept.size < 30)
  claim result or identical(self, old self)
  claim not result or is_known or gains_village(old self, village, self)
  claim not is_known
    or identical(self, Progress { ..old self, level_id: @level_id, is_editing: false })

  // The level that's then played is the link's, and can be finished in its gold seal's letters.
  claim if result {
    @level() == village.level(@level_id)
      and @level().par == village.solution.size
      and solves(@level(), village.solution)
  }

  if @id_of(village) is some(id) {
    @level_id = id
  } else if @has_room() {
    @keep(village)
  } else {
    return false
  }

  @is_editing = false
  true
}

// One opening of a link, which may not be in the save yet.
pub type Arrival { pub readonly id: Text, village: Village }
  claim @village.is_received and link.is_fit_to_send(@village)

pub fn Arrival.new(id: Str, village: Village) -> Arrival {
  proved require village.is_received and link.is_fit_to_send(village)

  Arrival { id, village }
}

// Receives each arrival that there's room for. Its id is noted in `taken_in` for as long as it's
// among the arrivals, so that it isn't received again after the player has moved on or deleted it.
pub fn Progress.take_in(edit self, arrivals: [Arrival]) {
  claim every id, village in old @kept { @kept.get(id) == village }
  claim identical(@journals, old @journals) and identical(@fewest_letters, old @fewest_letters)
  claim @accidents == old @accidents and @kept.size <= max(30, old @kept.size)

  // A new arrival is noted just if its village is kept, which it is unless there's no room.
  claim every arrival in arrivals { @taken_in.has(arrival.id) or @kept.size >= 30 }
  claim notes_only_kept(old self, arrivals, self)

  // Nothing else is added, so a village that's been taken in and deleted doesn't come back.
  claim gains_only_new(old self, arrivals, self)
  claim every other in arrivals { not old @taken_in.has(other.id) or @taken_in.has(other.id) }

  @taken_in.retain(id => arrivals.any(arrival => arrival.id == id))
  for arrival in arrivals {
    invariant notes_only_kept(old self, arrivals, self) and gains_only_new(old self, arrivals, self)
    invariant every other in arrivals { not old @taken_in.has(other.id) or @taken_in.has(other.id) }

    if @taken_in.has(arrival.id) { continue }
    spec before = self
    if not @receive(arrival.village) { continue }
    prove @holds(arrival.village) and @taken_in == before.taken_in
    prove every other in arrivals { not before.holds(other.village) or @holds(other.village) }
    @taken_in.push(arrival.id)
  }
}

spec fn notes_only_kept(before: Progress, arrivals: [Arrival], after: Progress) -> Bool {
  every id in after.taken_in {
    before.taken_in.has(id)
      or any arrival in arrivals { arrival.id == id and after.holds(arrival.village) }
  }
}

spec fn gains_only_new(before: Progress, arrivals: [Arrival], after: Progress) -> Bool {
  every id, village in after.kept {
    before.kept.has(id) or any arrival in arrivals {
      arrival.village == village and not before.taken_in.has(arrival.id)
    }
  }
}

spec fn Progress.holds(self, village: Village) -> Bool {
  any _, other in @kept { other == village }
}

fn Progress.id_of(self, village: Village) -> Text? {
  for id, other in @kept {
    if other == village { return id }
  }

  none
}

// An id is never used twice, so a tab that missed a deletion can't mistake one village for another.
fn Progress.keep(edit self, village: Village) {
  claim gains_village(old self, village, self)

  var number = @last_kept_number + 1
  while @is_in_use("kept-{number}") { number += 1 }
  @last_kept_number = number
  @level_id = "kept-{number}"
  @kept[@level_id] = village
}

// An older release that saves drops the kept villages and their count, but not their letters.
fn Progress.is_in_use(self, id: Str) -> Bool {
  @kept.has(id) or @journals.has(id) or @fewest_letters.has(id)
}

// The player is in the new village, which is unplayed, and nothing that they had has changed.
spec fn gains_village(before: Progress, village: Village, after: Progress) -> Bool {
  after.kept.get(after.level_id) == village
    and after.kept.size == before.kept.size + 1
    and not before.is_in_use(after.level_id)
    and not after.journals.has(after.level_id)
    and not after.fewest_letters.has(after.level_id)
    and keeps_all_but(before, after.level_id, after)
    and after.accidents == before.accidents
}

// The village that the player is in, if it's one that they made.
pub fn Progress.own_village(self) -> Village? {
  village = try @kept.get(@level_id)
  if village.is_received { none } else { village }
}

// The village that the page shows in the workshop, in place of a game.
pub fn Progress.draft(self) -> Village? {
  village = try @own_village()
  if @is_editing or not village.is_playable() { village } else { none }
}

// A draft that can't be played yet opens in the workshop, and stays there once it can.
pub fn Progress.go_to(edit self, id: Str, is_editing: Bool) {
  claim identical(self, Progress { ..old self, level_id: id, is_editing: @is_editing })

  @level_id = id
  @is_editing = is_editing or (@own_village() is some(village) and not village.is_playable())
}

pub fn Progress.retitle(edit self, id: Str, title: Str) fails TitleFault {
  claim fails == (title_fault(title) is not none)
  claim identical(self, Progress { ..old self, kept: @kept }) and keeps_all_but(old self, id, self)
  claim @kept.get(id)
    == if succeeds and old @kept.get(id) is some(village) and not village.is_received {
      some(Village { ..village, title })
    } else {
      old @kept.get(id)
    }

  if title_fault(title) is some(fault) { fail fault }
  if edit @kept.get(id) is some(village) and not village.is_received { village.title = title }
}

pub fn Progress.album(self) -> List<Word> {
  claim every word: Word { result.has(word) == @knows(word) }

  Word.all.filter(word => @knows(word))
}

// Whether the village that the player is in has letters, a seal or a finish to send.
pub fn Progress.has_work(self) -> Bool {
  claim result or every level: Level {
    level.id != @level_id or (@journal(level).letters.is_empty() and @seal(level) is none)
  }

  (@journals.get(@level_id)?.letters.size else 0) > 0
    or @fewest_letters.has(@level_id)
    or (@kept.get(@level_id)?.solution.size else 0) > 0
}

pub type Revision = changed | decorated | unchanged | would_clear | out_of_date

// Edits the player's own village. After any edit but decorating, it has to be finished again, and
// unless `may_clear`, such an edit isn't made if it has letters, a seal or a link.
pub fn Progress.revise_as_seen(edit self, seen: Progress, change: Edit, may_clear: Bool) -> Revision
    fails Fault {
  claim (succeeds and result is :changed | :decorated) or identical(self, old self)
  claim may_clear or not old @has_work() or not (succeeds and result == :changed)
  claim (old self != seen) == (succeeds and result == :out_of_date)
  claim if old self == seen
      and (may_clear or not old @has_work())
      and old @own_village() is some(before)
      and design.decorated_plot(before.design, change) is none
      and design.edited(before.design, change, old @album()) returns next {
    succeeds and @own_village()?.design == next
  }

  // Decorating never asks, and is refused just if the village's letters or its seal need that plot.
  claim if old self == seen
      and old @own_village() is some(before)
      and design.decorated_plot(before.design, change) is some(plot)
      and design.edited(before.design, change, old @album()) returns next
      and next != before.design {
    if is_needed(old self, before, plot) { fails } else { succeeds and result == :decorated }
  }

  claim if succeeds and result == :decorated { is_decorated(old self, change, self) }

  claim keeps_all_but(old self, @level_id, self) and @level_id == old @level_id
  claim @accidents == old @accidents
  claim if succeeds and result == :changed {
    old @kept.get(@level_id) is some(before)
      and not before.is_received
      and design.edited(before.design, change, old @album()) returns next
      and next != before.design
      and @kept.get(@level_id) == Village { title: before.title, design: next }
      and not @journals.has(@level_id)
      and not @fewest_letters.has(@level_id)
  }

  if self != seen { return :out_of_date }
  village = @own_village() else return :unchanged
  next = design.edited(village.design, change, @album())
  if next == village.design { return :unchanged }
  id = copy @level_id
  if design.decorated_plot(village.design, change) is some(plot) {
    // Letters are replayed on the new map, where scenery would turn one away from its plot.
    letters = @journal(village.level(id)).letters
    solution = village.finish_without(plot, letters) else fail Fault.in_best_finish
    if posts_to(letters, plot) { fail Fault.built_on }
    @kept[id] = Village { ..village, design: next, solution }
    return :decorated
  }

  if @has_work() and not may_clear { return :would_clear }
  @kept[id] = Village { title: village.title, design: next }
  @forget_play(id)
  :changed
}

spec fn is_needed(progress: Progress, village: Village, plot: Plot) -> Bool {
  letters = progress.journal(village.level(progress.level_id)).letters
  posts_to(letters, plot) or (posts_to(village.solution, plot) and not is_as_good(village, letters))
}

// The letters finish the village in as few as its best.
spec fn is_as_good(village: Village, letters: [Letter]) -> Bool {
  village.is_solved()
    and letters.size == village.solution.size
    and solves(village.level(""), without_laps(letters))
}

// The maker's village has the new scenery, and every journal and result is the same. So is its
// solution, unless that went to the plot and has given way to the letters on the map.
spec fn is_decorated(before: Progress, change: Edit, after: Progress) -> Bool {
  before.own_village() is some(village)
    and design.decorated_plot(village.design, change) is some(plot)
    and not is_needed(before, village, plot)
    and design.edited(village.design, change, before.album()) returns next
    and next != village.design
    and after.kept.get(after.level_id) is some(now)
    and now == Village { ..village, design: next, solution: now.solution }
    and now.solution
      == if posts_to(village.solution, plot) {
        without_laps(before.journal(village.level(before.level_id)).letters)
      } else {
        village.solution
      }
    and identical(after, Progress { ..before, kept: after.kept })
}

// No edit to a design takes away a maker's letters, what they built, the seal or the link unasked.
pub proof fn nothing_is_lost_unasked(before: Progress, seen: Progress, change: Edit) {
  spec id = before.level_id
  claim if edited_unasked(before, seen, change) returns some(after)
      and before.own_village() is some(was) {
    after.own_village() is some(now)
      and keeps_letters(before, was.level(id), after, now.level(id))
      and after.seal(now.level(id)) == before.seal(was.level(id))
      and keeps_link(was, now)
  }

  if edited_unasked(before, seen, change) returns some(after)
      and is_decorated(before, change, after)
      and before.own_village() is some(was)
      and after.own_village() is some(now)
      and design.decorated_plot(was.design, change) is some(plot) {
    (first, second) = (was.level(id), now.level(id))
    village.decorating_keeps_the_puzzle(was, change, before.album(), plot, now, id)
    village.decorating_keeps_the_puzzle(was, change, before.album(), plot, now, "")
    journal.scenery_changes_no_replay(before.journal(first), first, plot, second)
    journal.scenery_changes_no_replay(
      Journal { letters: now.solution },
      was.level(""),
      plot,
      now.level(""),
    )
  }
}

// If there are letters, the weather and their count are the same, and so is each plot they changed.
spec fn keeps_letters(before: Progress, first: Level, after: Progress, second: Level) -> Bool {
  after.journal(second).letters == before.journal(first).letters
    and if not before.journal(first).letters.is_empty()
        and before.journal(first).replay(first) returns game
        and after.journal(second).replay(second) returns next {
          next == Game { ..game, land: next.land } and every plot: Plot {
            game.land.cells[plot] == first.land.cells[plot]
              or next.land.cells[plot] == game.land.cells[plot]
          }
        }
}

// The replays are only there to say that playing the solution comes to an end.
spec fn keeps_link(was: Village, now: Village) -> Bool {
  finish = Journal { letters: now.solution }
  now.solution.size == was.solution.size
    and if finish.replay(was.level("")) returns _ and finish.replay(now.level("")) returns _ {
      link.is_fit_to_send(now) == link.is_fit_to_send(was)
    }
}

fn edited_unasked(before: Progress, seen: Progress, change: Edit) -> Progress? {
  var after = copy before
  _ = after.revise_as_seen(seen, change, false) catch _ {}
  after
}

fn Progress.forget_play(edit self, id: Str) {
  _ = @journals.swap_remove(id)
  _ = @fewest_letters.swap_remove(id)
}

// Returns false, and deletes nothing, if the save isn't the one that the player was asked about.
pub fn Progress.delete_as_seen(edit self, seen: Progress, id: Str) -> Bool {
  claim result == (old self == seen and old @kept.has(id))
  claim result or identical(self, old self)
  claim not result or not @is_in_use(id)
  claim keeps_all_but(old self, id, self) and @accidents == old @accidents

  if self != seen or not @kept.has(id) { return false }
  @kept.retain((other, _) => other != id)
  @forget_play(id)
  true
}
