// Changing the design of a maker's own village.
part of progress

pub type Revision = changed | decorated | unchanged | would_clear | out_of_date

// Edits the player's own village. After any edit but decorating, it has to be finished again, and
// unless `may_clear`, such an edit isn't made if it has letters, a seal or a link.
pub fn Progress.revise_as_seen(edit self, seen: Progress, change: Edit, may_clear: Bool) -> Revision
    fails Fault {
  claim (succeeds and result is :changed | :decorated) or identical(self, old self)
  claim may_clear or not old @has_work() or not (succeeds and result == :changed)
  claim (old self != seen) == (succeeds and result == :out_of_date)
  claim if old self == seen
      and (may_clear or not old @has_work())
      and old @own_village() is some(before)
      and design.decorated_plot(before.design, change) is none
      and design.edited(before.design, change, old @album()) returns next {
    succeeds and @own_village()?.design == next
  }

  // Decorating never asks, and is refused just if the village's letters or its seal need that plot.
  claim if old self == seen
      and old @own_village() is some(before)
      and design.decorated_plot(before.design, change) is some(plot)
      and design.edited(before.design, change, old @album()) returns next
      and next != before.design {
    if is_needed(old self, before, plot) { fails } else { succeeds and result == :decorated }
  }

  claim if succeeds and result == :decorated { is_decorated(old self, change, self) }

  claim keeps_all_but(old self, @level_id, self) and @level_id == old @level_id
  claim @accidents == old @accidents
  claim if succeeds and result == :changed {
    old @kept.get(@level_id) is some(before)
      and not before.is_received
      and design.edited(before.design, change, old @album()) returns next
      and next != before.design
      and @kept.get(@level_id) == Village { title: before.title, design: next }
      and not @journals.has(@level_id)
      and not @fewest_letters.has(@level_id)
  }

  if self != seen { return :out_of_date }
  village = @own_village() else return :unchanged
  next = design.edited(village.design, change, @album())
  if next == village.design { return :unchanged }
  id = copy @level_id
  if design.decorated_plot(village.design, change) is some(plot) {
    // Letters are replayed on the new map, where scenery would turn one away from its plot.
    letters = @journal(village.level(id)).letters
    solution = village.finish_without(plot, letters) else fail Fault.in_best_finish
    if posts_to(letters, plot) { fail Fault.built_on }
    @kept[id] = Village { ..village, design: next, solution }
    return :decorated
  }

  if @has_work() and not may_clear { return :would_clear }
  @kept[id] = Village { title: village.title, design: next }
  @forget_play(id)
  :changed
}

// Whether the village that the player is in has letters, a seal or a finish to send.
pub fn Progress.has_work(self) -> Bool {
  claim result or every level: Level {
    level.id != @level_id or (@journal(level).letters.is_empty() and @seal(level) is none)
  }

  (@journals.get(@level_id)?.letters.size else 0) > 0
    or @fewest_letters.has(@level_id)
    or (@kept.get(@level_id)?.solution.size else 0) > 0
}

spec fn is_needed(progress: Progress, village: Village, plot: Plot) -> Bool {
  letters = progress.journal(village.level(progress.level_id)).letters
  posts_to(letters, plot) or (posts_to(village.solution, plot) and not is_as_good(village, letters))
}

// The letters finish the village in as few as its best.
spec fn is_as_good(village: Village, letters: [Letter]) -> Bool {
  village.is_solved()
    and letters.size == village.solution.size
    and solves(village.puzzle(), without_laps(letters))
}

// The maker's village has the new scenery, and every journal and result is the same. So is its
// solution, unless that went to the plot and has given way to the letters on the map.
spec fn is_decorated(before: Progress, change: Edit, after: Progress) -> Bool {
  before.own_village() is some(village)
    and design.decorated_plot(village.design, change) is some(plot)
    and not is_needed(before, village, plot)
    and design.edited(village.design, change, before.album()) returns next
    and next != village.design
    and after.kept.get(after.level_id) is some(now)
    and now == Village { ..village, design: next, solution: now.solution }
    and now.solution
      == if posts_to(village.solution, plot) {
        without_laps(before.journal(village.level(before.level_id)).letters)
      } else {
        village.solution
      }
    and identical(after, Progress { ..before, kept: after.kept })
}
