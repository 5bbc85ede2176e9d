// Changing the design of a maker's own village. An edit either decorates it or clears it.
part of progress

pub type Revision = changed | decorated | unchanged | would_clear | out_of_date

// Edits the player's own village, if `seen` is still the save. The two kinds of edit are in
// decorating.stet and clearing.stet, each with the rule that it obeys.
pub fn Progress.revise_as_seen(edit self, seen: Progress, change: Edit, may_clear: Bool) -> Revision
    fails Fault | PlotNeeded {
  spec outcome = if succeeds { some(result) } else { none }
  claim (old self != seen) == (outcome == :out_of_date)
  claim outcome is some(:changed | :decorated) or identical(self, old self)
  claim changes_only_this_village(old self, self)
  claim old self != seen or obeys_decorating(old self, change, outcome, self)
  claim old self != seen or obeys_clearing(old self, change, may_clear, outcome, self)

  if self != seen { return :out_of_date }
  village = @own_village() else return :unchanged
  next = design.edited(village.design, change, @album())
  if next == village.design { return :unchanged }
  match design.decorated_plot(village.design, change) {
    some(plot) => @decorate(village, plot, next)
    none => @clear_for(village, next, may_clear)
  }
}

// The player is in the same village, and the other villages and the album are as they were.
spec fn changes_only_this_village(before: Progress, after: Progress) -> Bool {
  after.level_id == before.level_id
    and keeps_all_but(before, before.level_id, after)
    and after.accidents == before.accidents
}
