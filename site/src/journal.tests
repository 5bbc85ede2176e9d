import ./grid { plot_at }
import ./levels
import ./testing/solutions

fn solution(level: Level) -> List<Letter> {
  solutions.moves(level.id)
    .map(move => Letter { word: move.word, plot: plot_at(move.address), waits: u32(move.waits) })
}

test "each village's solution is one, and isn't with a letter fewer or a letter more" {
  for level in levels.all[..10] {
    letters = solution(level)
    expect is_solution(level, letters)
    expect not is_solution(level, letters[1..]) and not is_solution(level, letters + letters[..1])
  }
}

test "letters that only a replay would put up with aren't a solution" {
  level = levels.named("first_post")
  [bridge, house] = solution(level) else panic("village 1 takes two letters")

  // The walk to the old house at C6 takes two steps, which would do in place of the two waits.
  in_vain = Letter { word: :house, plot: plot_at("C6"), waits: 0 }
  out_of_stock = Letter { word: :lane, plot: plot_at("D4"), waits: 2 }
  letters: List<Letter> = [each(in_vain, out_of_stock), Letter { ..bridge, waits: 0 }, house]
  expect level.is_finished(Journal { letters }.replay(level).land)
  expect not is_solution(level, letters)
}

test "the open country has no solution" { expect not is_solution(levels.named("open_country"), []) }

test "dropping whole laps of waiting builds the same village" (letters: List<Letter>) {
  level = levels.named("open_country")
  short = without_laps(letters)
  expect short.all(letter => letter.waits < 9)
  expect Journal { letters: short }.replay(level).land == Journal { letters }.replay(level).land
}
