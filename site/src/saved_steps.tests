// Steps that tests take on a save, as a tab that's up to date would.
import ./design { Design, Edit }
import ./grid { plot_at }
import ./progress { Progress, Revision }
import ./words { Word }

pub fn made(title: Str, start: Design) -> Progress {
  var progress = Progress()
  expect progress.make(title, start)
  progress.go_to(copy progress.level_id, false)
  progress
}

pub fn send(edit progress: Progress, waits: Int, word: Word, address: Str) {
  level = progress.level()
  for _ in 0..waits { progress.pause(level, :wait) }
  seen = copy progress
  expect progress.post_as_seen(seen, level, word, plot_at(address)) is not none
}

pub fn start_over(edit progress: Progress) {
  seen = copy progress
  expect progress.start_over_as_seen(seen, seen.level())
}

pub fn revise(edit progress: Progress, change: Edit, may_clear: Bool = true) -> Revision {
  seen = copy progress
  progress.revise_as_seen(seen, change, may_clear)
}

// The first of the ticket's two ways to finish "Last orders".
pub fn finish_in_three(edit progress: Progress) {
  send(edit progress, 0, :stable, "E4")
  send(edit progress, 7, :stable, "E4")
  send(edit progress, 6, :stable, "C3")
}

pub fn finish_in_two(edit progress: Progress) {
  send(edit progress, 1, :stable, "E4")
  send(edit progress, 6, :stable, "C3")
}
