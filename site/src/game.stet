// One village, and the two things that a player can do in it: post a letter, or wait.
import ./delivery { Delivery, walk }
import ./grid { Plot }
import ./land { Cell, Land, is_redecorated }
import ./route
import ./weather { Shower }
import ./words { Word }

// `time` counts the steps that the showers have drifted.
pub data Game { land: Land, showers: List<Shower>, time: Int = 0, letters_sent: Int = 0 }

pub type Refusal = listed | river | no_route
pub type Preview = refused(Refusal) | accepted(Delivery)

// What would come of posting this word to this plot now.
pub fn Game.preview(self, word: Word, plot: Plot) -> Preview {
  spec shortest = route.shortest_routes(@land)[plot]
  claim (result is :accepted(_)) == (shortest is not none and suits_ground(@land, word, plot))
  claim if result is :accepted(delivery) {
    shortest is some(plots) and delivery == walk(@land, @showers, @time, plots, word)
  }

  claim if result is :accepted(delivery) { delivery.goal() == plot }

  // The reason that's given for a refusal is true.
  claim result != :refused(:listed) or @land.cells[plot].is_listed
  claim result != :refused(:river)
    or (@land.cells[plot].ground == :river and not word.suits_water())
  claim result != :refused(:no_route) or shortest is none

  if @land.is_listed(plot) { return :refused(:listed) }
  if @land.ground(plot) == :river and not word.suits_water() { return :refused(:river) }
  routes = route.shortest_routes(@land)
  plots = routes[plot] else return :refused(:no_route)
  :accepted(walk(@land, @showers, @time, plots, word))
}

// This limits what may be ordered. Whatever the rain then makes of the order is built regardless.
pub fn suits_ground(land: Land, word: Word, plot: Plot) -> Bool {
  spec cell = land.cells[plot]
  claim result == not (cell.is_listed or (cell.ground == :river and not word.suits_water()))

  not land.is_listed(plot) and (land.ground(plot) == :grass or word.suits_water())
}

// `after` has the word that arrived, on the plot that it was sent to. The showers have drifted with
// the carrier, the letter has been counted, and nothing else differs from `before`.
pub spec fn is_delivered(before: Game, delivery: Delivery, after: Game) -> Bool {
  after.time == before.time + delivery.steps()
    and after.letters_sent == before.letters_sent + 1
    and after.showers == before.showers
    and after.land.post_office == before.land.post_office
    and every plot: Plot {
      after.land.cells[plot]
        == if plot == delivery.goal() {
          Cell { ..before.land.cells[plot], tile: delivery.arrives() }
        } else {
          before.land.cells[plot]
        }
    }
}

// Returns false, and changes nothing, if the letter is refused.
pub fn Game.post(edit self, word: Word, plot: Plot) -> Bool {
  spec shown = old @preview(word, plot)
  claim result == (shown is :accepted(_))

  // The builder makes exactly the word that the preview showed, and touches no other plot.
  claim if shown is :accepted(delivery) {
    delivery.goal() == plot and is_delivered(old self, delivery, self)
  }

  claim result or identical(self, old self)

  // No letter can pull down old scenery, or dry up a river.
  claim not (old @land.cells[plot].is_listed and result)
  claim @land.cells[plot] == Cell { ..old @land.cells[plot], tile: @land.cells[plot].tile }

  :accepted(delivery) = @preview(word, plot) else return false
  @land.cells[plot].tile = delivery.arrives()
  @time += delivery.steps()
  @letters_sent += 1
  true
}

// The carrier walks to the plot with a letter, but nothing is built.
pub fn Game.walk_in_vain(edit self, plot: Plot) {
  claim @land == old @land and @showers == old @showers
  claim if route.shortest_routes(@land)[plot] is some(plots) {
    @time == old @time + plots.size - 1 and @letters_sent == old @letters_sent + 1
  } else {
    self == old self
  }

  routes = route.shortest_routes(@land)
  plots = routes[plot] else return
  @time += plots.size - 1
  @letters_sent += 1
}

pub fn Game.wait(edit self, steps: u32) { @time += steps }

// The games have the same tiles, weather and count of letters, but for one plot's scenery.
pub spec fn is_same_game(before: Game, plot: Plot, after: Game) -> Bool {
  is_redecorated(before.land, plot, after.land) and after == Game { ..before, land: after.land }
}

pub proof fn scenery_changes_no_preview(
  before: Game,
  plot: Plot,
  after: Game,
  word: Word,
  goal: Plot,
) {
  require is_same_game(before, plot, after) and goal != plot
  claim if before.preview(word, goal) returns first and after.preview(word, goal) returns second {
    first == second
  }

  route.scenery_changes_no_route(before.land, plot, after.land)
  if route.shortest_routes(before.land) returns routes and routes[goal] is some(plots) {
    delivery.scenery_changes_no_walk(
      before.land, plot, after.land, before.showers, before.time, plots, word,
    )
  }
}
