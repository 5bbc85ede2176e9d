// The game that's saved in the browser, and what happens when it can't be read.
import storage
import widgets/toasts
import ./progress { Progress }

const key = "rain-on-the-plans"

live slot = storage.slot(key, Progress())
live other_tabs = storage.watch(key, on.outside_change: tell_if_unreadable())

pub live progress = @slot.value
pub live is_new = @slot.found is none

// The unreadable text that the player has been told of, for as long as it's the save.
var told_of: Text? = none

task check_on_opening { tell_if_unreadable() }

pub fn change<R: Owned, E>(make_change: pure fn(edit Progress) -> R fails E) -> R fails E {
  // A tab that was frozen may not have heard what it's about to replace.
  tell_if_unreadable()

  // The slot copies the text to this key before it replaces it, but only if the key is free.
  if @slot.is_unreadable { _ = Storage.set(:local, "{key}.unread", none) }
  outcome = @slot.change(make_change)
  if not @slot.is_unreadable { @told_of = none }
  outcome
}

// The save as it is now, even if this tab hadn't heard.
pub fn latest() -> Progress {
  tell_if_unreadable()
  @progress
}

fn tell_if_unreadable() {
  @slot.read_again()
  unreadable = if @slot.is_unreadable { Storage.get(:local, key) } else { none }
  if unreadable is not none and unreadable != @told_of { show_notice() }
  @told_of = unreadable
}

// Restarting takes the last notice down, so they don't pile up if another tab goes on saving.
action show_notice() {
  restart if running

  // A tab that was being played still has its game, and doesn't throw that away too.
  outcome = if @is_new { "this is a new game" } else { "this tab carries on from where it was" }
  notice =
    "Your saved game couldn't be read, so {outcome}. The old one has been kept in this browser."
  _ = await toasts.show_with_button(notice, "OK", kind: :warning, duration: 0s)
}
