import json
import ./grid { plot_at }
import ./levels
import ./testing/solutions

// Posts from a tab that's up to date.
fn Progress.post(edit self, level: Level, word: Word, plot: Plot) -> Delivery? {
  seen = copy self
  @post_as_seen(seen, level, word, plot)
}

fn solve(edit progress: Progress, level: Level) {
  for move in solutions.moves(level.id) {
    for _ in 0..move.waits { progress.pause(level, :wait) }
    expect progress.post(level, move.word, plot_at(move.address)) is not none
  }
}

test "a wasted letter earns the red seal, and only a better result replaces a seal" {
  level = levels.named("roses")
  var progress = Progress {}
  for (wasted, seal) in [(1, Seal.red), (0, Seal.gold), (2, Seal.gold)] {
    progress.change_journal(level, :start_over)
    for _ in 0..wasted { _ = progress.post(level, :house, plot_at("H5")) }
    solve(edit progress, level)
    expect progress.seal(level) == seal
  }
}

test "an accident goes in the album once, and stays after Undo" {
  level = levels.named("first_post")
  var progress = Progress {}
  for _ in 0..2 {
    expect progress.post(level, :bridge, plot_at("F3"))?.arrives() == :ridge
    progress.change_journal(level, :undo)
  }

  expect progress.accidents == [:ridge] and progress.game(level) == level.start()
  expect progress.knows(:ridge) and not progress.knows(:bride) and progress.seal(level) is none
}

test "nothing is posted that's out of stock, or once the level is finished" {
  level = levels.named("first_post")
  var progress = Progress {}
  expect progress.post(level, :lane, plot_at("D4")) is none
  solve(edit progress, level)
  expect progress.post(level, :house, plot_at("D4")) is none
}

test "after any play, the saved village has what each preview showed" (
  moves: List<(Word, Plot, u8)>,
) {
  level = levels.named("open_country")
  var progress = Progress {}
  for (word, plot, waits) in moves {
    for _ in 0..waits { progress.pause(level, :wait) }
    var expected = progress.game(level)
    if expected.preview(word, plot) is :accepted(delivery) and word.is_stocked {
      expected.land.cells[plot].tile = delivery.arrives()
    }

    _ = progress.post(level, word, plot)
    expect json.decode<Progress>(json.encode(progress)).game(level).land == expected.land
  }
}
