// All that's saved: each level's journal, the best results, the album, and the villages that the
// player has made or been sent. This file reads a save, and its parts in progress/ change one.
import json { Json }
import ./delivery { Delivery }
import ./design { Design, Edit, Fault }
import ./game { Game, is_delivered }
import ./grid { Plot }
import ./journal {
  Change, Journal, Letter, Pause, is_added, is_changed, is_solution, posts_to, solves, without_laps,
}
import ./level { Level }
import ./levels
import ./link
import ./village { TitleFault, Village, is_same_or_bettered, title_fault }
import ./words { Word }

part progress/playing, progress/keeping, progress/waiting_links, progress/drafts
part progress/editing, progress/decorating, progress/clearing, progress/proofs

// The fields that the claims are about are private, so the page can't go round the functions here.
pub type Progress {
  pub readonly level_id: Text = "first_post",
  journals: Map<Text, Journal> = Map(),
  fewest_letters: Map<Text, Int> = Map(),
  accidents: List<Word> = [],
  pub readonly kept: Map<Text, Village> = Map(),
  // The number in the latest kept village's id, as in "kept-3".
  last_kept_number: Int = 0,
  // Whether the maker is to stay in the workshop. Ask `draft` whether they're in it.
  is_editing: Bool = false,
  // The ids of the waiting links whose villages have been received. An id stays while its link is
  // in the inbox, so that it isn't received again after the player has moved on or deleted it.
  pub readonly taken_in: List<Text> = [],
}

pub Progress is Json

pub fn Progress.new() -> Progress {
  // The other claims only say how the seals and the album change, so these say how they start.
  claim every level: Level { result.seal(level) is none }
  claim every word: Word { result.knows(word) == word.is_stocked }

  Progress {}
}

pub type Seal = red | gold

pub fn seal_for(level: Level, letters: Int) -> Seal {
  if level.par is some(par) and letters > par { :red } else { :gold }
}

// The level that's being played. A draft that isn't ready for that gives way to the first.
pub fn Progress.level(self) -> Level {
  if @kept.get(@level_id) is some(village) and village.is_playable() {
    village.level(@level_id)
  } else {
    levels.named(@level_id)
  }
}

pub fn Progress.journal(self, level: Level) -> Journal { @journals.get(level.id) else Journal {} }

pub fn Progress.game(self, level: Level) -> Game {
  // The page replays the journal itself, so this ties the claims below to what it draws.
  claim result == @journal(level).replay(level)

  @journal(level).replay(level)
}

// The fewest letters that the level has been finished with. A save may have been edited, so a
// result that nobody could get is ignored. Each wish takes a letter, and free play has no finish.
fn Progress.best(self, level: Level) -> Int? {
  letters = try @fewest_letters.get(level.id)
  if level.is_free_play() or letters < level.wishes.size { none } else { letters }
}

pub fn Progress.seal(self, level: Level) -> Seal? { seal_for(level, try @best(level)) }

// The album starts with the stocked words, and gains each accident that's built.
pub fn Progress.knows(self, word: Word) -> Bool { word.is_stocked or @accidents.has(word) }

pub fn Progress.album(self) -> List<Word> {
  claim every word: Word { result.has(word) == @knows(word) }

  Word.all.filter(word => @knows(word))
}

// This goes by the vocabulary, since an edited save may repeat a word, or list one that's stocked.
pub fn Progress.accidents_found(self) -> Int {
  claim result == Word.all.count(word => not word.is_stocked and @accidents.has(word))
  claim result <= Word.all.count(word => not word.is_stocked)

  Word.all.count(word => not word.is_stocked and @knows(word))
}

// Every other village is as it was, with its letters and its best result.
spec fn keeps_all_but(before: Progress, changed: Str, after: Progress) -> Bool {
  every id: Text { id == changed or keeps_village(before, id, after) }
}

spec fn keeps_village(before: Progress, id: Str, after: Progress) -> Bool {
  after.kept.get(id) == before.kept.get(id)
    and after.journals.get(id) == before.journals.get(id)
    and after.fewest_letters.get(id) == before.fewest_letters.get(id)
}
