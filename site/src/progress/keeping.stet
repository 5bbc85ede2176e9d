// Making, receiving and deleting the villages that a save keeps.
part of progress

pub const max_kept = 30

pub fn Progress.has_room(self) -> Bool { @kept.size < max_kept }

// Starts a draft, and goes to edit it. Returns false if there's no room.
pub fn Progress.make(edit self, title: Str, start: Design) -> Bool {
  claim result == (old @kept.size < 30)
  claim result or identical(self, old self)
  claim not result or gains_village(old self, Village { title, design: start }, self)

  if not @has_room() { return false }
  @keep(Village { title, design: start })
  @is_editing = true
  true
}

// Goes to the village from a link, which is added unless it's been received before. Returns false
// if there's no room for it.
pub fn Progress.receive(edit self, village: Village) -> Bool {
  proved require village.is_received and link.is_fit_to_send(village)
  spec is_known = any _, other in old @kept { other == village }
  claim result == (is_known or old @kept.size < 30)
  claim result or identical(self, old self)
  claim not result or is_known or gains_village(old self, village, self)
  claim not is_known
    or identical(self, Progress { ..old self, level_id: @level_id, is_editing: false })

  // The level that's then played is the link's, and can be finished in its gold seal's letters.
  claim if result {
    @level() == village.level(@level_id)
      and @level().par == village.solution.size
      and solves(@level(), village.solution)
  }

  if @id_of(village) is some(id) {
    @level_id = id
  } else if @has_room() {
    @keep(village)
  } else {
    return false
  }

  @is_editing = false
  true
}

// Returns false, and deletes nothing, if the save isn't the one that the player was asked about.
pub fn Progress.delete_as_seen(edit self, seen: Progress, id: Str) -> Bool {
  claim result == (old self == seen and old @kept.has(id))
  claim result or identical(self, old self)
  claim not result or not @is_in_use(id)
  claim keeps_all_but(old self, id, self) and @accidents == old @accidents

  if self != seen or not @kept.has(id) { return false }
  @kept.retain((other, _) => other != id)
  @forget_play(id)
  true
}

fn Progress.id_of(self, village: Village) -> Text? {
  for id, other in @kept {
    if other == village { return id }
  }

  none
}

// An id is never used twice, so a tab that missed a deletion can't mistake one village for another.
fn Progress.keep(edit self, village: Village) {
  claim gains_village(old self, village, self)

  var number = @last_kept_number + 1
  while @is_in_use("kept-{number}") { number += 1 }
  @last_kept_number = number
  @level_id = "kept-{number}"
  @kept[@level_id] = village
}

// An older release that saves drops the kept villages and their count, but not their letters.
fn Progress.is_in_use(self, id: Str) -> Bool {
  @kept.has(id) or @journals.has(id) or @fewest_letters.has(id)
}

fn Progress.forget_play(edit self, id: Str) {
  _ = @journals.swap_remove(id)
  _ = @fewest_letters.swap_remove(id)
}

// The player is in the new village, which is unplayed, and nothing that they had has changed.
spec fn gains_village(before: Progress, village: Village, after: Progress) -> Bool {
  after.kept.get(after.level_id) == village
    and after.kept.size == before.kept.size + 1
    and not before.is_in_use(after.level_id)
    and not after.journals.has(after.level_id)
    and not after.fewest_letters.has(after.level_id)
    and keeps_all_but(before, after.level_id, after)
    and after.accidents == before.accidents
}
