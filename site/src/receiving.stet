// Opening a link. This is its whole way from the address to the save:
//
// 1. app.stet sees a code after the address's `#`, and calls `open_link`.
// 2. `link.read` checks the code, and `Progress.receive` is tried on a copy of the save to see if
//    there's room. If either refuses, the player is told, and nothing is stored.
// 3. `inbox.add` stores the code under a key of its own. It's now a waiting link. The save isn't
//    written, since tabs that open links at once would write over each other's.
// 4. Every tab shows `save.progress`, which is the save with the waiting links taken in by
//    `Progress.take_in`. So the village shows at once.
// 5. The next move, in any tab, calls `save.change`. That takes the links in for good, and writes
//    their ids to `Progress.taken_in` along with the move. Only then does it remove their keys. A
//    tab that still finds such a key sees its id in the save, and doesn't add the village again.
//
// Two tabs may both find the last room at step 2. At step 4 all agree on which link has it, and the
// other's tab withdraws its own in `refuse_crowded_out`. If that tab has gone, its link waits on.
import router
import ./inbox
import ./link
import ./notices
import ./play
import ./save
import ./wording

// Opens the link in the page's address, if there is one. Returns whether its village now shows.
pub fn open_link() -> Bool {
  // A tab that's loading has an old copy of the save, and would write that over other tabs' work.
  claim never uses save.change

  code = router.fragment()
  if code.is_empty() { return false }

  // Otherwise a reload would open it again, wherever the player had gone since.
  router.replace("/")
  village = link.read(code) catch flaw {
    notices.tell(wording.link_refusal(flaw))
    return false
  }

  var trial = save.latest()
  if not trial.receive(village) {
    notices.tell(wording.no_room_for_link)
    return false
  }

  if not inbox.add(code, village) { notices.tell(wording.link_not_saved) }
  play.leave_village()
  true
}

// A link that found room may turn out to have lost it to another tab, at the same moment.
live crowded_out = inbox.links
  .map(waiting => copy waiting.id)
  .filter(id => inbox.opened_here.has(id) and not save.progress.taken_in.has(id))

task refuse_crowded_out {
  restart on @crowded_out

  for id in copy @crowded_out {
    inbox.remove(id)
    notices.tell(wording.no_room_for_link)
  }
}
