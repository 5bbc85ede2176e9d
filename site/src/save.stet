// The game that's saved in the browser, and what happens when it can't be read.
import storage
import widgets/toasts
import ./inbox
import ./progress { Progress, WaitingLink }

const key = "rain-on-the-plans"

live slot = storage.slot(key, Progress())
live other_tabs = storage.watch(key, on.outside_change: catch_up())

// A link's village shows as soon as it's in the inbox, and the next move writes it to the save.
pub live progress = with_links(@slot.value, inbox.links)
pub live is_new = @slot.found is none and inbox.links.is_empty()

// The unreadable text that the player has been told of, for as long as it's the save.
var told_of: Text? = none

task check_on_opening { catch_up() }

fn with_links(take saved: Progress, links: [WaitingLink]) -> Progress {
  saved.take_in(links)
  saved
}

// Makes a move, and saves the waiting links with it, as step 5 in receiving.stet tells.
pub fn change<R: Owned, E>(make_change: pure fn(edit Progress) -> R fails E) -> R fails E {
  // A tab that was frozen may not have heard what it's about to replace.
  catch_up()

  // The slot copies the text to this key before it replaces it, but only if the key is free.
  if @slot.is_unreadable { _ = Storage.set(:local, "{key}.unread", none) }
  links = copy inbox.links
  outcome = @slot.change(saved => {
    saved.take_in(links)
    make_change(edit saved)
  })

  if not @slot.is_unreadable { @told_of = none }
  if not @slot.has_failed {
    for id in copy @slot.value.taken_in { inbox.remove(id) }
  }

  outcome
}

// The save as it is now, even if this tab hadn't heard.
pub fn latest() -> Progress {
  catch_up()
  @progress
}

fn catch_up() {
  @slot.read_again()
  inbox.read_again()
  tell_if_unreadable()
}

fn tell_if_unreadable() {
  unreadable = if @slot.is_unreadable { Storage.get(:local, key) } else { none }
  if unreadable is not none and unreadable != @told_of { show_notice() }
  @told_of = unreadable
}

// Restarting takes the last notice down, so they don't pile up if another tab goes on saving.
action show_notice() {
  restart if running

  // A tab that was being played still has its game, and doesn't throw that away too.
  is_played = @slot.found is not none
  outcome = if is_played { "this tab carries on from where it was" } else { "this is a new game" }
  notice =
    "Your saved game couldn't be read, so {outcome}. The old one has been kept in this browser."
  _ = await toasts.show_with_button(notice, "OK", kind: :warning, duration: 0s)
}
