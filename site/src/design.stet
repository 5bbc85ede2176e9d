// The map, showers, stock and blueprints of a village that a player makes, and their rules.
import ./grid { Plot, plot_at, plot_count, row }
import ./land { Cell, Ground, Land }
import ./level { Level, Wish }
import ./weather { Shower }
import ./words { Word }

pub const max_wishes = 8

// What a plot can start as. A tile comes with its ground, so none can be on the wrong one.
pub table Patch | ground: Ground | tile: Word? | is_scenery: Bool {
  grass         | :grass         | none        | false
  river         | :river         | none        | false
  lane          | :grass         | :lane       | false
  arcade        | :grass         | :arcade     | false
  bridge        | :river         | :bridge     | false
  boat          | :river         | :boat       | true
  bush          | :grass         | :bush       | true
  hedge         | :grass         | :hedge      | true
  house         | :grass         | :house      | true
  larch         | :grass         | :larch      | true
  maize         | :grass         | :maize      | true
  marsh         | :grass         | :marsh      | true
  pine          | :grass         | :pine       | true
  ridge         | :grass         | :ridge      | true
}

fn Patch.is_bare_or_scenery(self) -> Bool { @tile is none or @is_scenery }

// A sketch may break the rules, and a design is one that doesn't.
pub data Sketch {
  map: List<Patch>,
  post_office: Plot,
  showers: List<Shower> = [],
  stock: List<Word> = [],
  wishes: List<Wish> = [],
} where map.size == plot_count

pub type Design = Sketch where it.fault() is none

pub table Fault       | reason: Str {
  under_post_office   | "The post office stands on grass, with nothing else on its plot."
  needs_river         | "Bridges and boats stand on rivers."
  needs_grass         | "That stands on grass. Only bridges and boats stand on rivers."
  second_shower       | "That row has a shower already, and can only have one."
  not_a_stamp         | "The stock is chosen from the 20 stamps, once each."
  too_many_wishes     | "A village can have at most 8 blueprints."
  wishes_share_plot   | "That plot has a blueprint already."
  wish_on_post_office | "A blueprint can't share a plot with the post office."
  wish_on_scenery     | "A blueprint can't share a plot with scenery."
  wish_already_built  | "A blueprint can't share a plot with the very tile that it asks for."
  not_in_album        | "A blueprint has to be for a word in your album."
}

// The first rule that the sketch breaks.
pub fn Sketch.fault(self) -> Fault? {
  claim (result is none) == is_sound(self)

  if @map[@post_office] != :grass { return :under_post_office }
  if @showers.any(shower => @showers.count(other => row(other.start) == row(shower.start)) > 1) {
    return :second_shower
  }

  if @stock.any(word => not word.is_stocked or @stock.count(other => other == word) > 1) {
    return :not_a_stamp
  }

  if @wishes.size > max_wishes { return :too_many_wishes }
  for wish in @wishes {
    if @wishes.count(other => other.plot == wish.plot) > 1 { return :wishes_share_plot }
    if wish.plot == @post_office { return :wish_on_post_office }
    if @map[wish.plot].is_scenery { return :wish_on_scenery }
    if @map[wish.plot].tile == wish.word { return :wish_already_built }
  }

  none
}

pub spec fn is_sound(sketch: Sketch) -> Bool {
  Sketch { map, post_office, showers, stock, wishes } = sketch
  map[post_office] == :grass
    and every shower in showers {
      showers.count(other => other.start / 9 == shower.start / 9) <= 1
    }
    and every word in stock { word.is_stocked and stock.count(other => other == word) <= 1 }
    and wishes.size <= 8
    and every wish in wishes {
      wishes.count(other => other.plot == wish.plot) <= 1
        and wish.plot != post_office
        and map[wish.plot] is :grass | :river | :lane | :arcade | :bridge
        and map[wish.plot].tile != wish.word
    }
}

pub fn Sketch.land(self) -> Land {
  claim result.post_office == @post_office
  claim every plot: Plot {
    result.cells[plot].tile == @map[plot].tile and result.cells[plot].ground == @map[plot].ground
  }

  claim every plot: Plot { result.cells[plot].is_listed == result.is_scenery(plot) }

  var cells =
    @map.map(patch => Cell { ground: patch.ground, tile: patch.tile, is_listed: patch.is_scenery })
  cells[@post_office].is_listed = true
  Land { cells, post_office: @post_office }
}

pub fn blank() -> Design {
  Sketch { map: List.filled(plot_count, Patch.grass), post_office: plot_at("B4") }
}

// The design of a village as it starts.
pub fn of_level(level: Level) -> Design {
  Sketch {
    map: level.land.cells.map(cell => patch_for(cell)),
    post_office: level.land.post_office,
    showers: level.showers,
    stock: level.stock,
    wishes: level.wishes,
  }
}

fn patch_for(cell: Cell) -> Patch {
  Patch.all.first_where(patch => patch.ground == cell.ground and patch.tile == cell.tile)
    else panic("a village starts with only what a maker can place")
}

// `change_shower` replaces the shower on the same row.
pub type Edit =
  | paint(Plot, Patch)
  | move_post_office(Plot)
  | add_shower(Shower)
  | change_shower(Shower)
  | remove_shower(Shower)
  | toggle_stamp(Word)
  | add_wish(Wish)
  | remove_wish(Wish)

// The plot that an edit decorates, if it would change nothing but that plot's scenery.
pub fn decorated_plot(design: Design, change: Edit) -> Plot? {
  claim every plot: Plot {
    (result == plot)
      == (change is :paint(painted, patch)
        and painted == plot
        and is_change_of_scenery(design.map[plot], patch))
  }

  :paint(plot, patch) = change else return none
  was = design.map[plot]
  if was.ground != patch.ground { return none }
  if was.is_bare_or_scenery() and patch.is_bare_or_scenery() { plot } else { none }
}

spec fn is_change_of_scenery(was: Patch, now: Patch) -> Bool {
  was is not :lane | :arcade | :bridge
    and now is not :lane | :arcade | :bridge
    and (was is :river | :boat) == (now is :river | :boat)
}

// What an edit would make of a design, for a maker whose album has these words.
pub fn edited(design: Design, change: Edit, album: [Word]) -> Design fails Fault {
  claim if succeeds {
    every wish in result.wishes { design.wishes.has(wish) or album.has(wish.word) }
  }

  var next: Sketch = design
  match change {
    :paint(plot, patch) => {
      if plot == next.post_office { fail Fault.under_post_office }
      if patch.tile is not none and patch.ground != next.map[plot].ground {
        fail if patch.ground == :river { Fault.needs_river } else { Fault.needs_grass }
      }

      next.map[plot] = patch
    }
    :move_post_office(plot) => {
      if next.map[plot].ground != :grass { fail Fault.needs_grass }
      next.map[plot] = :grass
      next.post_office = plot
    }
    :add_shower(shower) => next.showers.push(shower)
    :change_shower(shower) => for edit other in next.showers {
      if row(other.start) == row(shower.start) { other = shower }
    }
    :remove_shower(shower) => next.showers.retain(other => other != shower)
    :toggle_stamp(word) => if next.stock.has(word) {
      next.stock.retain(other => other != word)
    } else {
      next.stock.push(word)
    }
    :add_wish(wish) => {
      if not album.has(wish.word) { fail Fault.not_in_album }
      next.wishes.push(wish)
    }
    :remove_wish(wish) => next.wishes.retain(other => other != wish)
  }

  if next.fault() is some(fault) { fail fault }
  next
}
