// Copying a village's link, and opening one.
import browser
import router
import widgets/toasts
import ./inbox
import ./link
import ./making
import ./play
import ./save
import ./wording

// A link that the browser wouldn't put on the clipboard, for the maker to copy by hand.
pub var uncopied: Text? = none

pub fn forget_uncopied() { @uncopied = none }

pub action copy_link() {
  skip if running

  id = copy play.shown.level_id
  village = save.latest().kept.get(id) else {
    toasts.show(wording.caught_up)
    return
  }

  code = link.code_for(village) else {
    toasts.show(wording.why_no_link(village), duration: 8s)
    return
  }

  // A browser doesn't send what follows the # to any server.
  address = "{window.location.origin}{window.location.pathname}#{code}"
  if await Clipboard.write(address) {
    toasts.show("Link copied, with a gold seal for {village.solution.size}.", kind: :success)
  } else {
    @uncopied = address
  }
}

// Opens the link in the page's address, if there is one. Returns whether its village now shows.
pub fn open_link() -> Bool {
  // A tab that's loading has an old copy of the save, and would write that over other tabs' work.
  claim never uses save.change

  code = router.fragment()
  if code.is_empty() { return false }

  // Otherwise a reload would open it again, wherever the player had gone since.
  router.replace("/")
  village = link.read(code) catch flaw {
    making.tell(wording.link_refusal(flaw))
    return false
  }

  var trial = save.latest()
  if not trial.receive(village) {
    making.tell(wording.no_room_for_link)
    return false
  }

  if not inbox.add(code, village) { making.tell(wording.link_not_saved) }
  play.arrive()
  true
}

// A link that found room may turn out to have lost it to another tab, at the same moment.
live crowded_out = inbox.arrivals
  .map(arrival => copy arrival.id)
  .filter(id => inbox.opened_here.has(id) and not save.progress.taken_in.has(id))

task refuse_crowded_out {
  restart on @crowded_out

  for id in copy @crowded_out {
    inbox.remove(id)
    making.tell(wording.no_room_for_link)
  }
}
