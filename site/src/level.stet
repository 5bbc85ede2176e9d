// A commission, which is a village as the player finds it and the tiles that it wants.
import ./game { Game }
import ./grid { Plot }
import ./land { Land, is_redecorated }
import ./weather { Shower }
import ./words { Word }

pub data Wish { word: Word, plot: Plot }

// `par` is how many letters the gold seal allows, which a player's own village doesn't say until
// they've finished it. Saved games are filed under `id`.
pub data Level {
  id: Text,
  title: Text,
  brief: Text,
  hint: Text?,
  land: Land,
  showers: List<Shower>,
  stock: List<Word>,
  wishes: List<Wish>,
  par: Int?,
} where land.is_scenery_listed() and are_all_to_do(wishes, land)

// Each wish has a plot of its own, where it isn't met to begin with.
fn are_all_to_do(wishes: [Wish], land: Land) -> Bool {
  wishes.all(wish => not wish.is_met(land) and wishes.count(other => other.plot == wish.plot) == 1)
}

pub fn Level.start(self) -> Game { Game { land: @land, showers: @showers } }

pub fn Wish.is_met(self, land: Land) -> Bool { land.tile(@plot) == @word }

pub fn Level.wish_at(self, plot: Plot) -> Word? {
  @wishes.first_where(wish => wish.plot == plot)?.word
}

// A level that has no wishes is for free play, and is never finished.
pub fn Level.is_free_play(self) -> Bool { @wishes.is_empty() }

pub fn Level.is_finished(self, land: Land) -> Bool {
  claim result
    == (@wishes.size > 0 and every wish in @wishes { land.cells[wish.plot].tile == wish.word })

  not @is_free_play() and @wishes.all(wish => wish.is_met(land))
}

pub spec fn Level.wishes_met(self, land: Land) -> Int { @wishes.count(wish => wish.is_met(land)) }

// Building on one plot meets at most one more wish.
pub proof fn one_wish_at_a_time(level: Level, before: Land, plot: Plot, after: Land) {
  require every other: Plot { other == plot or after.cells[other] == before.cells[other] }
  claim level.wishes_met(after) <= level.wishes_met(before) + 1

  met_on_one_plot(level.wishes, before, plot, after)
}

proof fn met_on_one_plot(wishes: [Wish], before: Land, plot: Plot, after: Land) {
  require every other: Plot { other == plot or after.cells[other] == before.cells[other] }
  claim wishes.count(wish => wish.is_met(after))
    <= wishes.count(wish => wish.is_met(before)) + wishes.count(wish => wish.plot == plot)
}

// Only a word that's in stock can be ordered, and only until the level is finished.
pub fn Level.can_order(self, land: Land, word: Word) -> Bool {
  @stock.has(word) and not @is_finished(land)
}

// The levels differ in the scenery of one plot, which has no wish.
pub spec fn is_same_puzzle(before: Level, plot: Plot, after: Level) -> Bool {
  is_redecorated(before.land, plot, after.land)
    and after.showers == before.showers
    and after.stock == before.stock
    and after.wishes == before.wishes
    and every wish in before.wishes { wish.plot != plot }
}
