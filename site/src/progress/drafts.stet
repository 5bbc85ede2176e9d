// Which village the player is in, whether it's in the workshop, and its title.
part of progress

// The village that the player is in, if it's one that they made.
pub fn Progress.own_village(self) -> Village? {
  village = try @kept.get(@level_id)
  if village.is_received { none } else { village }
}

// The village that the page shows in the workshop, in place of a game.
pub fn Progress.draft(self) -> Village? {
  village = try @own_village()
  if @is_editing or not village.is_playable() { village } else { none }
}

// A draft that can't be played yet opens in the workshop, and stays there once it can.
pub fn Progress.go_to(edit self, id: Str, is_editing: Bool) {
  claim identical(self, Progress { ..old self, level_id: id, is_editing: @is_editing })

  @level_id = id
  @is_editing = is_editing or (@own_village() is some(village) and not village.is_playable())
}

pub fn Progress.retitle(edit self, id: Str, title: Str) fails TitleFault {
  claim fails == (title_fault(title) is not none)
  claim identical(self, Progress { ..old self, kept: @kept }) and keeps_all_but(old self, id, self)
  claim @kept.get(id)
    == if succeeds and old @kept.get(id) is some(village) and not village.is_received {
      some(Village { ..village, title })
    } else {
      old @kept.get(id)
    }

  if title_fault(title) is some(fault) { fail fault }
  if edit @kept.get(id) is some(village) and not village.is_received { village.title = title }
}
