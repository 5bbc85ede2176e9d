// Taking in the links that have been opened since the last move. receiving.stet tells a link's
// whole way here.
part of progress

// One opening of a link, which may not be in the save yet.
pub type WaitingLink { pub readonly id: Text, village: Village }
  claim @village.is_received and link.is_fit_to_send(@village)

pub fn WaitingLink.new(id: Str, village: Village) -> WaitingLink {
  proved require village.is_received and link.is_fit_to_send(village)

  WaitingLink { id, village }
}

// Receives the village of each link that there's room for, unless `taken_in` has that link already.
pub fn Progress.take_in(edit self, links: [WaitingLink]) {
  claim every id, village in old @kept { @kept.get(id) == village }
  claim identical(@journals, old @journals) and identical(@fewest_letters, old @fewest_letters)
  claim @accidents == old @accidents and @kept.size <= max(30, old @kept.size)

  // A new link is noted just if its village is kept, which it is unless there's no room.
  claim every waiting in links { @taken_in.has(waiting.id) or @kept.size >= 30 }
  claim notes_only_kept(old self, links, self)

  // Nothing else is added, so a village that's been taken in and deleted doesn't come back.
  claim gains_only_new(old self, links, self)
  claim every other in links { not old @taken_in.has(other.id) or @taken_in.has(other.id) }

  @taken_in.retain(id => links.any(waiting => waiting.id == id))
  for waiting in links {
    invariant notes_only_kept(old self, links, self) and gains_only_new(old self, links, self)
    invariant every other in links { not old @taken_in.has(other.id) or @taken_in.has(other.id) }

    if @taken_in.has(waiting.id) { continue }
    spec before = self
    if not @receive(waiting.village) { continue }
    prove @holds(waiting.village) and @taken_in == before.taken_in
    prove every other in links { not before.holds(other.village) or @holds(other.village) }
    @taken_in.push(waiting.id)
  }
}

spec fn notes_only_kept(before: Progress, links: [WaitingLink], after: Progress) -> Bool {
  every id in after.taken_in {
    before.taken_in.has(id)
      or any waiting in links { waiting.id == id and after.holds(waiting.village) }
  }
}

spec fn gains_only_new(before: Progress, links: [WaitingLink], after: Progress) -> Bool {
  every id, village in after.kept {
    before.kept.has(id) or any waiting in links {
      waiting.village == village and not before.taken_in.has(waiting.id)
    }
  }
}

spec fn Progress.holds(self, village: Village) -> Bool {
  any _, other in @kept { other == village }
}
