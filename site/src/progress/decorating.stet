// Changing one plot's scenery, which costs the maker nothing.
part of progress

// Letters are replayed on the new map, where scenery would turn one away from its plot.
pub table PlotNeeded | reason: Str {
  in_best_finish     | "Your best finish builds on that plot, and your seal depends on it."
  built_on           | "One of your letters has built on that plot. Undo that letter first."
}

// Gives the village that the player is in its `next` design, which differs in the plot's scenery.
fn Progress.decorate(edit self, village: Village, plot: Plot, next: Design) -> Revision
    fails PlotNeeded {
  id = copy @level_id
  solution = finish_without(village, @journal(village.level(id)).letters, plot)
  @kept[id] = Village { ..village, design: next, solution }
  :decorated
}

// Decides whether the plot is needed. If it isn't, this returns the best finish to keep, which is
// the recorded one if that will do, and otherwise the `letters` that are on the map.
fn finish_without(village: Village, letters: [Letter], plot: Plot) -> List<Letter>
    fails PlotNeeded {
  is_built_on = posts_to(letters, plot)
  if not posts_to(village.solution, plot) {
    if is_built_on { fail PlotNeeded.built_on }
    return village.solution
  }

  if is_built_on or letters.size != village.solution.size { fail PlotNeeded.in_best_finish }
  other = without_laps(letters)
  if village.is_solved() and is_solution(village.puzzle(), other) { return other }
  fail PlotNeeded.in_best_finish
}

// Decorating never asks, and is refused just if the village's letters or its seal need that plot.
// `outcome` is none if it was refused.
spec fn obeys_decorating(
  before: Progress,
  change: Edit,
  outcome: Revision?,
  after: Progress,
) -> Bool {
  (outcome != :decorated or is_decorated(before, change, after))
    and if before.own_village() is some(village)
        and design.decorated_plot(village.design, change) is some(plot)
        and design.edited(village.design, change, before.album()) returns next
        and next != village.design {
          if is_needed(before, village, plot) { outcome is none } else { outcome == :decorated }
        }
}

spec fn is_needed(progress: Progress, village: Village, plot: Plot) -> Bool {
  letters = progress.journal(village.level(progress.level_id)).letters
  posts_to(letters, plot)
    or (posts_to(village.solution, plot) and not equals_best_finish(village, letters))
}

// The letters finish the village in as few as its best.
spec fn equals_best_finish(village: Village, letters: [Letter]) -> Bool {
  village.is_solved()
    and letters.size == village.solution.size
    and solves(village.puzzle(), without_laps(letters))
}

// The maker's village has the new scenery, and every journal and result is the same. So is its
// solution, unless that went to the plot and has given way to the letters on the map.
spec fn is_decorated(before: Progress, change: Edit, after: Progress) -> Bool {
  before.own_village() is some(village)
    and design.decorated_plot(village.design, change) is some(plot)
    and not is_needed(before, village, plot)
    and design.edited(village.design, change, before.album()) returns next
    and next != village.design
    and after.kept.get(after.level_id) is some(now)
    and now == Village { ..village, design: next, solution: now.solution }
    and now.solution
      == if posts_to(village.solution, plot) {
        without_laps(before.journal(village.level(before.level_id)).letters)
      } else {
        village.solution
      }
    and identical(after, Progress { ..before, kept: after.kept })
}
