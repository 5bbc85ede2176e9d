// Tests of saves that can't be read.
import test_tabs { BrowserTab, css, open_blank_tab, wait }
import ./app
import ./page_steps { promised, save_key }

with test_tabs

const unread_key = "rain-on-the-plans.unread"
const zebra_save = `{"fewest_letters":{"first_post":2},"accidents":["ridge","zebra"]}`

const new_game = "Your saved game couldn't be read, so this is a new game. "
  + "The old one has been kept in this browser."

const notice = "couldn't be read"

fn open_with(save: Str?) -> BrowserTab {
  tab = open_blank_tab()
  tab.store(:local, save_key, save)
  tab.visit("/")
  tab.click("Mute")
  tab
}

fn notices(tab: BrowserTab) -> Int { tab.count(css(".toast"), showing: notice) }

test "the player is told that the save can't be read, and its text is kept" {
  tab = open_with(zebra_save)
  expect tab.is_visible(new_game) and tab.stored(:local, save_key) == zebra_save
  wait(1m)
  expect tab.is_visible(new_game) and tab.stored(:local, save_key) == zebra_save
  tab.click("Wait")
  expect tab.is_visible(new_game) and tab.stored(:local, unread_key) == zebra_save
  tab.reload()
  expect notices(tab) == 0 and tab.is_enabled("Take back a wait")
  expect tab.stored(:local, unread_key) == zebra_save
}

test "a notice that was dismissed is back after a reload, if no move was made" {
  tab = open_with(`{"journals": 7`)
  expect notices(tab) == 1 and promised(tab) == ["RIDGE"]
  tab.click(each("OK", "Dismiss"))
  expect notices(tab) == 0
  tab.reload()
  expect tab.is_visible(new_game)
}

test "there's no notice for a new player, or for an edited save that can be read" {
  is_new = each(true, false)
  tab = open_with(if is_new { none } else { `{"accidents":["ridge","ridge","lane"]}` })
  expect notices(tab) == 0
  tab.click("Wait")
  expect notices(tab) == 0 and tab.stored(:local, unread_key) is none
  tab.click("Album")
  expect tab.has_text(css(".intro"), "found {if is_new { 0 } else { 1 }} of the 30 tiles")
}
