import ./delivery { walk }
import ./grid { columns, plot_count }
import ./route
import ./testing/solutions

test "every commission can be finished within its par, from its own stock" {
  for level in all.filter(level => not level.is_free_play()) {
    var game = level.start()
    for move in solutions.moves(level.id) {
      expect not level.is_finished(game.land)
      game.wait(u32(move.waits))
      expect level.stock.has(move.word) and game.post(move.word, plot_at(move.address))
    }

    expect level.is_finished(game.land) and game.letters_sent == level.par
  }
}

test "levels have ids of their own, and stock nothing that's meant to be an accident" {
  for level in all {
    expect all.count(other => other.id == level.id) == 1
    expect level.stock.size > 0 and level.stock.all(word => word.is_stocked)
  }
}

test "the old boat can't be built over, though the river beside it can" {
  var game = edge_of_the_world.start()
  expect game.post(:bridge, plot_at("E5"))
  expect game.preview(:bridge, plot_at("E6")) == :refused(:listed)
  expect not game.post(:bridge, plot_at("E6")) and game.land.tile(plot_at("E6")) == :boat
}

test "nothing is listed but the post office and the scenery" {
  for level in all {
    for plot in 0..plot_count {
      is_scenery = level.land.tile(plot) is some(word) and word is not :lane | :arcade
      expect level.land.is_listed(plot) == (is_scenery or plot == level.land.post_office)
    }
  }
}

// Otherwise a plot would be drawn with two winds, and only one of them would count.
test "no two showers ever cover the same plot" {
  for level in all {
    for time in 0..columns {
      for plot in 0..plot_count {
        expect level.showers.count(shower => shower.covers(plot, time)) <= 1
      }
    }
  }
}

test "every word in the album can be had in the open country" {
  game = open_country.start()
  var arrived = Set<Word>()
  for plot, found in route.shortest_routes(game.land) {
    plots = found else continue
    if game.land.ground(plot) != :grass or game.land.is_listed(plot) { continue }
    for time in 0..columns {
      for word in open_country.stock {
        arrived.add(walk(game.land, game.showers, time, plots, word).arrives())
      }
    }
  }

  expect Word.all.filter(word => not arrived.has(word)) == []
}

test "the commissions lead on to the open country, which is last" {
  expect after("first_post")?.id == "happy_accidents"
  expect after("edge_of_the_world")?.id == "open_country" and after("open_country") is none
  expect named("no such level").id == "first_post"
}
