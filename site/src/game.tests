import ./delivery { Loss }
import ./grid { plot_at }
import ./words { Wind }

fn village(start: Str, length: Int, wind: Wind) -> Game {
  map = """
    . . . . . . ~ . .
    . p . . . . ~ . .
    P = = # = = ~ . .
    . . . . . . ~ . .
    . . . . . . ~ . .
    . . . . . . ~ . .
    """
  Game { land: Land.parse(map), showers: [Shower { start: plot_at(start), length, wind }] }
}

fn delivery_of(game: Game, word: Word, written: Str) -> Delivery {
  :accepted(delivery) = game.preview(word, plot_at(written)) else panic("it was refused")
  delivery
}

test "what counts is where the shower will be when the carrier gets there" {
  // The shower starts over the carrier's goal, and has drifted on by the time that it's reached.
  expect delivery_of(village("C2", 2, :west), :beacon, "C2").arrives() == :beacon
  expect delivery_of(village("I2", 2, :west), :beacon, "C2").arrives() == :bacon
}

test "walking along with a shower is a soaking at every step but the covered one" {
  delivery = delivery_of(village("A3", 2, :west), :stable, "E3")
  expect delivery.stops.map(stop => stop.word) == [:stable, :table, :tale, :tale, :ale]
  expect delivery.losses() == [
    Loss { step: 1, plot: plot_at("B3"), wind: :west, from: :stable, position: 0 },
    Loss { step: 2, plot: plot_at("C3"), wind: :west, from: :table, position: 2 },
    Loss { step: 4, plot: plot_at("E3"), wind: :west, from: :tale, position: 0 },
  ]
}

test "a shower that passes over the arcade does no harm" {
  expect delivery_of(village("F3", 2, :east), :house, "F3").arrives() == :house
  expect delivery_of(village("H3", 2, :east), :house, "F3").arrives() == :hose
}

test "whatever arrives is built, even a ridge in the river" {
  var game = village("A3", 2, :west)
  game.showers[0] = Shower { start: plot_at("A2"), length: 9, wind: :west }
  game.land.cells[plot_at("F2")].tile = :arcade
  expect game.post(:bridge, plot_at("G2"))
  expect game.land.tile(plot_at("G2")) == :ridge and game.land.is_water(plot_at("G2"))
  expect game.time == 7 and game.letters_sent == 1
  expect game.preview(:house, plot_at("H2")) == :refused(:no_route)
}

test "a bridge opens the far bank" {
  var game = village("A6", 2, :west)
  expect game.post(:bridge, plot_at("G3")) and game.post(:house, plot_at("H3"))
  expect game.land.tile(plot_at("H3")) == :house
}

test "waiting lets a shower get ahead" {
  var game = village("A3", 2, :west)
  game.wait(1)
  expect delivery_of(game, :house, "C2").arrives() == :house
}

test "each refusal says why" {
  game = village("A6", 2, :west)
  expect game.preview(:lane, plot_at("A3")) == :refused(:listed)
  expect game.preview(:lane, plot_at("B2")) == :refused(:listed)
  expect game.preview(:lane, plot_at("G3")) == :refused(:river)
  expect game.preview(:lane, plot_at("C5")) == :refused(:no_route)
}
