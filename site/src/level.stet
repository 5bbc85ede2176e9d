// A commission, which is a village as the player finds it and the tiles that it wants.
import ./game { Game }
import ./grid { Plot }
import ./land { Land }
import ./weather { Shower }
import ./words { Word }

pub data Wish { word: Word, plot: Plot }

// `par` is how many letters the gold seal allows. Saved games are filed under `id`.
pub data Level {
  id: Text,
  title: Text,
  brief: Text,
  hint: Text,
  land: Land,
  showers: List<Shower>,
  stock: List<Word>,
  wishes: List<Wish>,
  par: Int,
} where land.is_scenery_listed()

pub fn Level.start(self) -> Game { Game { land: @land, showers: @showers } }

pub fn Wish.is_met(self, land: Land) -> Bool { land.tile(@plot) == @word }

pub fn Level.wish_at(self, plot: Plot) -> Word? {
  @wishes.first_where(wish => wish.plot == plot)?.word
}

// A level that has no wishes is for free play, and is never finished.
pub fn Level.is_free_play(self) -> Bool { @wishes.is_empty() }

pub fn Level.is_finished(self, land: Land) -> Bool {
  not @is_free_play() and @wishes.all(wish => wish.is_met(land))
}

// Only a word that's in stock can be ordered, and only until the level is finished.
pub fn Level.can_order(self, land: Land, word: Word) -> Bool {
  @stock.has(word) and not @is_finished(land)
}
