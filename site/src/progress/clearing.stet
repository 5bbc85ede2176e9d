// Any edit but decorating, after which a village has to be finished again.
part of progress

// Gives the village that the player is in its `next` design, and forgets how it was played.
fn Progress.clear_for(edit self, village: Village, next: Design, may_clear: Bool) -> Revision {
  if @has_work() and not may_clear { return :would_clear }
  id = copy @level_id
  @kept[id] = Village { title: village.title, design: next }
  @forget_play(id)
  :changed
}

// Whether the village that the player is in has letters, a seal or a finish to send.
pub fn Progress.has_work(self) -> Bool {
  claim result or every level: Level {
    level.id != @level_id or (@journal(level).letters.is_empty() and @seal(level) is none)
  }

  (@journals.get(@level_id)?.letters.size else 0) > 0
    or @fewest_letters.has(@level_id)
    or (@kept.get(@level_id)?.solution.size else 0) > 0
}

// Such an edit is made if the design allows it, but needs a yes if there's work to lose. `outcome`
// is none if it was refused.
spec fn obeys_clearing(
  before: Progress,
  change: Edit,
  may_clear: Bool,
  outcome: Revision?,
  after: Progress,
) -> Bool {
  is_allowed = may_clear or not before.has_work()
  (outcome != :changed or (is_allowed and is_cleared(before, change, after)))
    and if is_allowed
        and before.own_village() is some(village)
        and design.decorated_plot(village.design, change) is none
        and design.edited(village.design, change, before.album()) returns next {
          outcome is not none and after.own_village()?.design == next
        }
}

// The maker's village has the new design and its old title, and no letters, seal or link.
spec fn is_cleared(before: Progress, change: Edit, after: Progress) -> Bool {
  before.kept.get(after.level_id) is some(village)
    and not village.is_received
    and design.edited(village.design, change, before.album()) returns next
    and next != village.design
    and after.kept.get(after.level_id) == Village { title: village.title, design: next }
    and not after.journals.has(after.level_id)
    and not after.fewest_letters.has(after.level_id)
}
