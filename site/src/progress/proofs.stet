// Two promises to the player that take several calls, or a replay, to state. None of this is run.
part of progress

// Undo brings back the village, the weather and the count of letters from just before the letter
// was posted, however the player has waited since.
pub proof fn undo_restores_the_village(
  before: Progress,
  level: Level,
  word: Word,
  plot: Plot,
  pauses: [Pause],
) {
  claim if posted_and_undone(before, level, word, plot, pauses) returns some(after) {
    after.game(level) == before.game(level)
  }
}

fn posted_and_undone(
  before: Progress,
  level: Level,
  word: Word,
  plot: Plot,
  pauses: [Pause],
) -> Progress? {
  claim if result is some(after) { after.journal(level) == before.journal(level) }

  var progress = copy before
  _ = try progress.post_as_seen(before, level, word, plot)
  spec letters = progress.journal(level).letters
  for pause in pauses {
    invariant progress.journal(level).letters == letters

    progress.pause(level, pause)
  }

  seen = copy progress
  _ = progress.undo_as_seen(seen, level)
  progress
}

// No edit to a design takes away a maker's letters, what they built, the seal or the link unasked.
pub proof fn nothing_is_lost_unasked(before: Progress, seen: Progress, change: Edit) {
  spec id = before.level_id
  claim if edited_unasked(before, seen, change) returns some(after)
      and before.own_village() is some(was) {
    after.own_village() is some(now)
      and keeps_letters(before, was.level(id), after, now.level(id))
      and after.seal(now.level(id)) == before.seal(was.level(id))
      and keeps_link(was, now)
  }

  if edited_unasked(before, seen, change) returns some(after)
      and is_decorated(before, change, after)
      and before.own_village() is some(was)
      and after.own_village() is some(now)
      and design.decorated_plot(was.design, change) is some(plot) {
    (first, second) = (was.level(id), now.level(id))
    village.decorating_keeps_the_puzzle(was, change, before.album(), plot, now, id)
    journal.scenery_changes_no_replay(before.journal(first), first, plot, second)
    journal.scenery_changes_no_replay(
      Journal { letters: now.solution },
      was.puzzle(),
      plot,
      now.puzzle(),
    )
  }
}

// If there are letters, the weather and their count are the same, and so is each plot they changed.
spec fn keeps_letters(before: Progress, first: Level, after: Progress, second: Level) -> Bool {
  after.journal(second).letters == before.journal(first).letters
    and if not before.journal(first).letters.is_empty()
        and before.journal(first).replay(first) returns game
        and after.journal(second).replay(second) returns next {
          next == Game { ..game, land: next.land } and every plot: Plot {
            game.land.cells[plot] == first.land.cells[plot]
              or next.land.cells[plot] == game.land.cells[plot]
          }
        }
}

// The replays are only there to say that playing the solution comes to an end.
spec fn keeps_link(was: Village, now: Village) -> Bool {
  finish = Journal { letters: now.solution }
  now.solution.size == was.solution.size
    and if finish.replay(was.puzzle()) returns _ and finish.replay(now.puzzle()) returns _ {
      link.is_fit_to_send(now) == link.is_fit_to_send(was)
    }
}

fn edited_unasked(before: Progress, seen: Progress, change: Edit) -> Progress? {
  var after = copy before
  _ = after.revise_as_seen(seen, change, false) catch _ {}
  after
}
