// Tests of what decorating does to a save, without the page.
import random
import ./design { Design, Patch }
import ./grid { address, plot_at, plot_count }
import ./journal { Letter }
import ./levels
import ./link
import ./progress { Progress, Revision }
import ./testing/sample_links { link_in_two }
import ./testing/samples { after_edits, last_orders, two_ways }
import ./testing/saved_steps { finish_in_two, made, own, revise, send, start_over }
import ./testing/solutions
import ./village { Village }

// Paints a plot for a maker who hasn't been asked anything.
fn paint(edit progress: Progress, patch: Patch, spot: Str) -> Revision {
  revise(edit progress, :paint(plot_at(spot), patch), may_clear: false)
}

fn undo(edit progress: Progress) -> Bool {
  seen = copy progress
  progress.undo_as_seen(seen, seen.level()) is not none
}

const on_grass: List<Patch> = [:grass, :bush, :hedge, :house, :larch, :maize, :marsh, :pine, :ridge]
const on_river: List<Patch> = [:river, :boat]

test "of all that can be painted over anything, only a change of scenery is free" {
  was = each(Patch.all)
  ground = if was.ground == :river { Patch.river } else { Patch.grass }
  var finished = made("A", after_edits(last_orders(), [:paint(0, ground), :paint(0, was)]))
  finish_in_two(edit finished)
  for patch in Patch.all {
    if patch == was { continue }
    var progress = copy finished
    if [on_grass, on_river].any(kinds => kinds.has(was) and kinds.has(patch)) {
      expect paint(edit progress, patch, "A1") == :decorated
      expect own(progress).design.map[0] == patch
    } else if patch is :grass | :river or patch.ground == was.ground {
      expect paint(edit progress, patch, "A1") == :would_clear and progress == finished
    } else {
      expect paint(edit progress, patch, "A1") fails :needs_grass | :needs_river
    }
  }
}

test "decorating keeps the weather of a village that has only been waited in" {
  var progress = made("Last orders", last_orders())
  progress.pause(progress.level(), :wait)
  expect paint(edit progress, :pine, "A1") == :decorated
  expect progress.game(progress.level()).time == 1
}

test "a plot that a letter has built on can't be decorated, until that letter is undone" {
  var progress = made("Last orders", last_orders())
  send(edit progress, 0, :stable, "C5")
  before = copy progress
  expect paint(edit progress, :pine, "C5") fails :built_on
  expect paint(edit progress, :grass, "C5") == :unchanged and progress == before
  expect undo(edit progress) and paint(edit progress, :pine, "C5") == :decorated
}

test "a plot that the best finish builds on can't be decorated, until a better one does without" {
  var progress = made("Last orders", last_orders())

  // The walk to C5 takes two steps, so this brings the weather round to where it started.
  send(edit progress, 7, :stable, "C5")
  finish_in_two(edit progress)
  expect paint(edit progress, :pine, "C5") fails :in_best_finish
  start_over(edit progress)
  expect paint(edit progress, :pine, "C5") fails :in_best_finish
  finish_in_two(edit progress)
  expect paint(edit progress, :pine, "C5") == :decorated and progress.level().par == 2
}

test "a received village can't be decorated" {
  var progress = Progress()
  expect progress.receive(link.read(link_in_two))
  before = copy progress
  expect paint(edit progress, :pine, "H1") == :unchanged and progress == before
}

test "painting unasked never costs a copy of one of the ten its letters, seal or link" (seed: u32) {
  set_time_limit(120s)
  var rng = random.new(seed)
  original = levels.all[rng.below(10)]
  moves = solutions.moves(original.id)
  var plain = made(original.title, design.of_level(original))
  for move in moves { send(edit plain, move.waits, move.word, move.address) }
  for _ in 0..rng.below(moves.size + 1) { expect undo(edit plain) }

  var pretty = copy plain
  for plot in 0..plot_count {
    _ = paint(edit pretty, Patch.all[rng.below(Patch.all.size)], address(plot)) catch _ { continue }
  }

  opened = link.read(link.code_for(own(pretty)) else panic("the link was lost"))
  expect opened.design == own(pretty).design and opened.puzzle().par == original.par
  expect pretty.seal(pretty.level()) == :gold

  // The two games differ only in the plots that were painted, however far back Undo goes.
  loop {
    var expected = plain.game(plain.level())
    for plot, cell in pretty.level().land.cells {
      if cell == original.land.cells[plot] { continue }
      expect expected.land.cells[plot] == original.land.cells[plot]
      expected.land.cells[plot] = cell
    }

    expect pretty.game(pretty.level()) == expected
    if not undo(edit plain) { break }
    expect undo(edit pretty)
  }
}

// Whether a new player can post just these letters in the design, and whether that finishes it.
fn trial(start: Design, letters: [Letter]) -> (Bool, Bool) {
  level = (Village { title: "Trial", design: start }).puzzle()
  var game = level.start()
  for letter in letters {
    game.wait(letter.waits)
    if not game.post(letter.word, letter.plot) { return (false, false) }
  }

  (true, level.is_finished(game.land))
}

test "scenery is refused just if it would cost a letter, or every finish that earns the seal" (
  seed: u32,
) {
  var rng = random.new(seed)
  var progress = made("Two ways", two_ways())
  ways: List<List<Text>> = [["C4"], ["B3"], ["C4", "B3"], ["B3", "B2"], ["A4", "C4"], ["C4", "D4"]]
  for _ in 0..=rng.below(4) {
    start_over(edit progress)
    for spot in ways[rng.below(ways.size)] { send(edit progress, rng.below(12), :lane, spot) }
    if rng.below(5) > 0 { send(edit progress, 0, :house, "C3") }
  }

  (was, letters) = (own(progress), progress.journal(progress.level()).letters)
  for spot in ["A4", "B2", "B3", "C4", "D4", "I1"] {
    planted = after_edits(was.design, [:paint(plot_at(spot), :pine)])
    (are_posted, do_finish) = trial(planted, letters)
    has_best = trial(planted, was.solution).0
    var after = copy progress
    if not are_posted or not (has_best or (do_finish and letters.size <= was.solution.size)) {
      expect paint(edit after, :pine, spot) fails :in_best_finish | :built_on
      expect after == progress
      continue
    }

    expect paint(edit after, :pine, spot) == :decorated and own(after).design == planted
    expect after.journal(after.level()).letters == letters
    expect after.seal(after.level()) == progress.seal(progress.level())
    gold_seal = link.code_for(own(after)).map(code => link.read(code).solution.size)
    expect gold_seal == was.puzzle().par
    if has_best { expect own(after).solution == was.solution }
  }
}
