// Which village the player is in, whether it's in the workshop, and its title.
part of progress

// The village that the player is in, if it's one that they made.
pub fn Progress.own_village(self) -> Village? {
  village = try @kept.get(@level_id)
  if village.is_received { none } else { village }
}

// The village that the page shows in the workshop, in place of a game. It's there if its maker has
// asked to edit it, or if it can't be played. Nothing else decides that.
pub fn Progress.draft(self) -> Village? {
  village = try @own_village()
  if @is_editing or not village.is_playable() { village } else { none }
}

// A draft that's in the workshop because it can't be played mustn't leave the moment that it can.
fn Progress.stay_in_workshop(edit self) {
  if @draft() is not none { @is_editing = true }
}

pub fn Progress.go_to(edit self, id: Str, is_editing: Bool) {
  claim identical(self, Progress { ..old self, level_id: id, is_editing: @is_editing })

  @level_id = id
  @is_editing = is_editing
  @stay_in_workshop()
}

pub fn Progress.retitle(edit self, id: Str, title: Str) fails TitleFault {
  spec is_in_workshop = succeeds and id == old @level_id and old @draft() is not none
  claim fails == (title_fault(title) is not none)
  claim identical(self, Progress {
    ..old self,
    kept: @kept,
    is_editing: old @is_editing or is_in_workshop,
  })

  claim keeps_all_but(old self, id, self)
  claim @kept.get(id)
    == if succeeds and old @kept.get(id) is some(village) and not village.is_received {
      some(Village { ..village, title })
    } else {
      old @kept.get(id)
    }

  // Typing a title never takes a maker out of the workshop.
  claim old @draft() is none or @draft() is not none

  if title_fault(title) is some(fault) { fail fault }
  if id == @level_id { @stay_in_workshop() }
  if edit @kept.get(id) is some(village) and not village.is_received { village.title = title }
}
