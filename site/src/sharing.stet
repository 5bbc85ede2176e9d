// Copying a village's link. receiving.stet tells what becomes of it when it's opened.
import browser
import widgets/toasts
import ./link
import ./play
import ./save
import ./wording

// A link that the browser wouldn't put on the clipboard, for the maker to copy by hand.
pub var uncopied: Text? = none

pub fn forget_uncopied() { @uncopied = none }

pub action copy_link() {
  skip if running

  id = copy play.shown.level_id
  village = save.latest().kept.get(id) else {
    toasts.show(wording.caught_up)
    return
  }

  code = link.code_for(village) else {
    toasts.show(wording.why_no_link(village), duration: 8s)
    return
  }

  // A browser doesn't send what follows the # to any server.
  address = "{window.location.origin}{window.location.pathname}#{code}"
  if await Clipboard.write(address) {
    toasts.show("Link copied, with a gold seal for {village.solution.size}.", kind: :success)
  } else {
    @uncopied = address
  }
}
