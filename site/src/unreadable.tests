// Tests of saves that can't be read.
import json
import random
import test_tabs { BrowserTab, css, open_tab, wait }
import ./app
import ./progress { Progress }
import ./testing/page_steps { built, click_times, open_with_save, plot, post, promised, save_key }

with test_tabs

const unread_key = "rain-on-the-plans.unread"
const zebra_save = `{"fewest_letters":{"first_post":2},"accidents":["ridge","zebra"]}`

const new_game = "Your saved game couldn't be read, so this is a new game. "
  + "The old one has been kept in this browser."

const notice = "couldn't be read"

fn notices(tab: BrowserTab) -> Int { tab.count(css(".toast"), showing: notice) }

test "the player is told that the save can't be read, and its text is kept" {
  tab = open_with_save(zebra_save)
  expect tab.is_visible(new_game) and tab.stored(:local, save_key) == zebra_save
  wait(1m)
  expect tab.is_visible(new_game) and tab.stored(:local, save_key) == zebra_save
  tab.click("Wait")
  expect tab.is_visible(new_game) and tab.stored(:local, unread_key) == zebra_save
  tab.reload()
  expect notices(tab) == 0 and tab.is_enabled("Take back a wait")
  expect tab.stored(:local, unread_key) == zebra_save
}

test "a notice that was dismissed is back after a reload, if no move was made" {
  tab = open_with_save(`{"journals": 7`)
  expect notices(tab) == 1 and promised(tab) == ["RIDGE"]
  tab.click(each("OK", "Dismiss"))
  expect notices(tab) == 0
  tab.reload()
  expect tab.is_visible(new_game)
}

test "there's no notice for a new player, or for an edited save that can be read" {
  is_new = each(true, false)
  tab = open_with_save(if is_new { none } else { `{"accidents":["ridge","ridge","lane"]}` })
  expect notices(tab) == 0
  tab.click("Wait")
  expect notices(tab) == 0 and tab.stored(:local, unread_key) is none
  tab.click("Album")
  expect tab.has_text(css(".intro"), "found {if is_new { 0 } else { 1 }} of the 30 tiles")
}

// Everything that writes the save.
type Move = wait | unwait | post | undo | start_over | change_village

// Returns false if the page didn't offer the move.
fn try_move(tab: BrowserTab, move: Move) -> Bool {
  if move == :post { tab.click(plot("C3")) }
  button = match move {
    :wait => "Wait"
    :unwait => "Take back a wait"
    :post => "Post it"
    :undo => "Undo"
    :start_over => "Start over"
    :change_village => "Villages"
  }

  if tab.is_disabled(button) { return false }
  tab.click(button)
  match move {
    :post => if tab.is_visible("Skip") { tab.click("Skip") }
    :start_over => tab.click("Clear it")
    :change_village => tab.click(css("li:nth-child(-n+2) > .postcard:not([aria-current=true])"))
    else => {}
  }

  true
}

test "whichever move replaces an unreadable save in an open tab, it's told of and kept" {
  set_time_limit(120s)
  (move, is_heard) = (Move.all[each(0..Move.all.size)], each(true, false))
  tab = open_with_save(none)
  post(tab)
  tab.click("Wait")
  tab.store(:local, save_key, zebra_save, is_heard: is_heard)
  expect notices(tab) == if is_heard { 1 } else { 0 }
  expect try_move(tab, move)
  expect notices(tab) == 1 and tab.stored(:local, unread_key) == zebra_save
  expect is_readable(tab.stored(:local, save_key))
}

fn is_readable(save: Text?) -> Bool {
  if save is some(text) { json.try_decode<Progress>(text) is not none } else { true }
}

// What another tab, another release or an editor might leave. The last three can be read.
const strange_saves: List<Text?> = [
  zebra_save,
  "",
  "null",
  `{"journals": 7`,
  `{"journals": {"first_post": {"letters": [{"word": "house", "plot": 54, "waits": 0}]}}}`,
  " ☔ \"Regen\"\n\t",
  `{"accidents": ["ridge", "ridge", "lane"]}`,
  `{"journals": {"first_post": {"waits": 5}}, "weather": "fair"}`,
  none,
]

test "whatever happens, an unreadable save is never replaced untold or unkept" {
  set_time_limit(300s)

  // A session takes seconds, so there are a few long ones, and not hundreds of generated ones.
  var rng = random.new(each(1, 2, 3, 4))
  tab = open_with_save(none)

  // `told_of` is the unreadable save that the tab last found there, if it did find one.
  var told_of: Text? = none, is_showing = false, last_replaced: Text? = none
  for _ in 0..60 {
    before = tab.stored(:local, save_key)
    var found = before
    match rng.below(8) {
      0 | 1 | 2 => {
        found = strange_saves[rng.below(strange_saves.size)]
        if found == before { continue }
        is_heard = rng.below(2) == 0
        tab.store(:local, save_key, found, is_heard: is_heard)
        if not is_heard { continue }
      }
      3 => {
        tab.reload()
        (told_of, is_showing) = (none, false)
      }
      4 => {
        if is_showing { tab.click("OK") }
        is_showing = false
        wait(1m)
        expect notices(tab) == 0
        continue
      }
      else => {
        if not try_move(tab, Move.all[rng.below(Move.all.size)]) { continue }
        if not is_readable(before) and tab.stored(:local, save_key) != before {
          last_replaced = before
        }
      }
    }

    if not is_readable(found) and found != told_of { is_showing = true }
    now = tab.stored(:local, save_key)
    told_of = if is_readable(now) { none } else { now }
    expect notices(tab) == if is_showing { 1 } else { 0 }
    if is_readable(now) { expect tab.stored(:local, unread_key) == last_replaced }
  }
}

test "the latest unreadable save is the one that's kept, however many came before it" {
  set_time_limit(120s)
  tab = open_with_save(none)
  for save in strange_saves.filter(save => not is_readable(save)) {
    tab.store(:local, save_key, save)
    tab.click("Wait")
    expect tab.stored(:local, unread_key) == save
  }
}

test "a text that comes back after it was replaced is told of again" {
  tab = open_with_save(zebra_save)
  tab.click("OK")
  tab.click("Wait")
  expect notices(tab) == 0
  tab.store(:local, save_key, zebra_save, is_heard: each(true, false))
  tab.click("Wait")
  expect notices(tab) == 1 and tab.stored(:local, unread_key) == zebra_save
}

test "each open tab is told, and one that was being played keeps its game" {
  tab = open_with_save(none)
  post(tab)
  tab.store(:local, save_key, zebra_save)
  other = open_tab("/")
  expect other.is_visible(new_game) and built(other, "F3") is none
  expect tab.is_visible(
    "Your saved game couldn't be read, so this tab carries on from where it was. "
      + "The old one has been kept in this browser."
  )
  tab.click("Wait")
  expect built(tab, "F3") == "ridge" and built(other, "F3") == "ridge"
  other.click("Wait")
  expect notices(tab) == 1 and notices(other) == 1
  expect tab.stored(:local, unread_key) == zebra_save
}

test "an open tab that hadn't been played says that it's a new game" {
  tab = open_with_save(none)
  tab.store(:local, save_key, zebra_save)
  expect tab.is_visible(new_game)
}

test "with storage full, the text stays in place, and a notice that's dismissed stays away" {
  tab = open_with_save(zebra_save)
  tab.set_storage_full(true)
  tab.click("OK")
  click_times(tab, "Wait", 2)
  expect promised(tab) == ["BRIDGE"] and notices(tab) == 0
  expect tab.stored(:local, save_key) == zebra_save
  tab.set_storage_full(false)
  post(tab)
  expect built(tab, "F3") == "bridge" and tab.stored(:local, unread_key) == zebra_save
}

test "a text that there's no room to copy isn't replaced" {
  set_time_limit(120s)
  huge = "?".repeat(3_000_000)
  tab = open_with_save(huge)

  // Asking about layout moves the test to Chromium, whose storage holds about 5 MB.
  _ = tab.bounding_box(css(".toast"))
  click_times(tab, "Wait", 2)
  expect promised(tab) == ["BRIDGE"] and notices(tab) == 1
  expect tab.is_visible("Your changes couldn't be saved on this device.")
  expect tab.stored(:local, save_key) == huge
}

test "the notice outlasts the album's news, and covers nothing that's needed to play" {
  set_time_limit(120s)
  tab = open_with_save(zebra_save)
  post(tab)
  expect tab.count(css(".toast")) == 2
  wait(1m)
  for (width, height) in [(1280, 800), (900, 700), (360, 740)] {
    tab.resize(width, height)
    toast = tab.bounding_box(css(".toast", showing: notice))
    expect not tab.bounding_boxes(css(".tools, .plots, .desk")).any(box => box.overlaps(toast))
  }
}
