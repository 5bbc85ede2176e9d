// Taking in the links that have been opened since the last move.
part of progress

// One opening of a link, which may not be in the save yet.
pub type Arrival { pub readonly id: Text, village: Village }
  claim @village.is_received and link.is_fit_to_send(@village)

pub fn Arrival.new(id: Str, village: Village) -> Arrival {
  proved require village.is_received and link.is_fit_to_send(village)

  Arrival { id, village }
}

// Receives each arrival that there's room for. Its id is noted in `taken_in` for as long as it's
// among the arrivals, so that it isn't received again after the player has moved on or deleted it.
pub fn Progress.take_in(edit self, arrivals: [Arrival]) {
  claim every id, village in old @kept { @kept.get(id) == village }
  claim identical(@journals, old @journals) and identical(@fewest_letters, old @fewest_letters)
  claim @accidents == old @accidents and @kept.size <= max(30, old @kept.size)

  // A new arrival is noted just if its village is kept, which it is unless there's no room.
  claim every arrival in arrivals { @taken_in.has(arrival.id) or @kept.size >= 30 }
  claim notes_only_kept(old self, arrivals, self)

  // Nothing else is added, so a village that's been taken in and deleted doesn't come back.
  claim gains_only_new(old self, arrivals, self)
  claim every other in arrivals { not old @taken_in.has(other.id) or @taken_in.has(other.id) }

  @taken_in.retain(id => arrivals.any(arrival => arrival.id == id))
  for arrival in arrivals {
    invariant notes_only_kept(old self, arrivals, self) and gains_only_new(old self, arrivals, self)
    invariant every other in arrivals { not old @taken_in.has(other.id) or @taken_in.has(other.id) }

    if @taken_in.has(arrival.id) { continue }
    spec before = self
    if not @receive(arrival.village) { continue }
    prove @holds(arrival.village) and @taken_in == before.taken_in
    prove every other in arrivals { not before.holds(other.village) or @holds(other.village) }
    @taken_in.push(arrival.id)
  }
}

spec fn notes_only_kept(before: Progress, arrivals: [Arrival], after: Progress) -> Bool {
  every id in after.taken_in {
    before.taken_in.has(id)
      or any arrival in arrivals { arrival.id == id and after.holds(arrival.village) }
  }
}

spec fn gains_only_new(before: Progress, arrivals: [Arrival], after: Progress) -> Bool {
  every id, village in after.kept {
    before.kept.has(id) or any arrival in arrivals {
      arrival.village == village and not before.taken_in.has(arrival.id)
    }
  }
}

spec fn Progress.holds(self, village: Village) -> Bool {
  any _, other in @kept { other == village }
}
