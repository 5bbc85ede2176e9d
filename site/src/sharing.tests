// Tests of copying and opening links on the page. link.tests has what a link's text holds.
import json
import test_tabs { css, open_blank_tab, open_tab, wait }
import ./design
import ./link
import ./progress { Progress }
import ./testing/page_steps {
  built, click_times, copied, has_no_link, kept_postcards, make_last_orders, open_finished_in_two,
  open_tray, open_village, open_with_save, play_again, play_in_three, plot, post, promised,
  save_key, saved, send, tally, wait_and_post,
}
import ./testing/sample_links { forged, link_in_three, link_in_two }
import ./testing/samples { old_save }
import ./testing/saved_steps { largest }

with test_tabs

test "a maker gets a link by finishing the village, with a gold seal for their fewest letters" {
  set_time_limit(120s)
  tab = make_last_orders()
  expect has_no_link(tab, "must be finished first")
  tab.click("Play")
  wait_and_post(tab, 0, "E4")
  expect built(tab, "E4") == "stable"
  wait_and_post(tab, 7, "E4")
  expect built(tab, "E4") == "ale" and has_no_link(tab, "must be finished first")
  wait_and_post(tab, 6, "C3")
  expect built(tab, "C3") == "table" and tab.is_focused("Copy link")
  expect copied(tab) == "/#{link_in_three}"
    and tab.is_visible("Link copied, with a gold seal for 3.")
  play_again(tab)
  wait_and_post(tab, 1, "E4")
  wait_and_post(tab, 6, "C3")
  expect copied(tab) == "/#{link_in_two}" and tally(tab) == "2 letters sent · gold seal for 2"
  play_again(tab)
  play_in_three(tab)
  expect tab.is_visible("Built with 3 letters. It can be done with 2, for the gold seal.")
  expect copied(tab) == "/#{link_in_two}"
}

test "a link adds its village unplayed, and resumes it, and another link is another village" {
  set_time_limit(120s)
  tab = open_tab("/#{link_in_two}")
  tab.click("Mute")
  expect tab.texts(css(".commission h2")) == ["Last orders"]
  expect tally(tab) == "0 letters sent · gold seal for 2" and promised(tab) == []
  expect tab.is_disabled("Undo") and tab.count(css(".hint")) == 0
  tab.click(plot("E4"))
  expect promised(tab) == ["STABLE"]
  tab.click("Wait")
  expect promised(tab) == ["ALE"]
  post(tab)
  tab.click("Album")
  expect tab.has_text(css(".intro"), "found 1 of the 30 tiles")
  tab.click("Close")

  open_village(tab, "1. First post")
  tab.visit("/#{link_in_two}")
  expect built(tab, "E4") == "ale"
  expect kept_postcards(tab) == ["Last orders: Received · gold seal for 2"]
  tab.visit("/#{link_in_three}")
  expect tally(tab) == "0 letters sent · gold seal for 3" and built(tab, "E4") is none
  play_in_three(tab)
  expect tab.is_visible("Built with 3 letters, which earns the gold seal.")

  tab.visit("/#{link_in_two}")
  tab.click("Start over")
  tab.click("Clear it")
  play_in_three(tab)
  expect tab.is_visible("Built with 3 letters. It can be done with 2, for the gold seal.")
  expect kept_postcards(tab)
    == ["Last orders: Received · gold seal for 2", "Last orders: Received · gold seal for 3"]
  expect tab.count(css(".kept li:first-child [aria-label='red seal']")) == 1
  expect tab.count(css(".kept li:last-child [aria-label='gold seal']")) == 1
  tab.click(css(".postcard", showing: "1. First post"))
  tab.reload()
  expect tab.texts(css(".commission h2")) == ["1. First post"]
}

test "a link tells someone who has never seen the game what it is" {
  tab = open_tab("/#{link_in_two}")
  expect tab.count(css("dialog")) == 0
  for phrase in [
    "builder makes whatever arrives",
    "Rain washes letters off",
    "it can pay to wait",
  ] {
    expect tab.has_text(css(".commission"), phrase)
  }
}

test "beating the maker earns gold, and leaves the link's gold seal as it was" {
  set_time_limit(120s)
  tab = open_tab("/#{link_in_three}")
  tab.click("Mute")
  wait_and_post(tab, 1, "E4")
  wait_and_post(tab, 6, "C3")
  tab.visit("/#{link_in_three}")
  expect tab.is_visible("Built with 2 letters, which earns the gold seal.")
  expect kept_postcards(tab) == ["Last orders: Received · gold seal for 3"]
}

test "a maker's own link adds a village, which can be copied but not edited" {
  set_time_limit(120s)
  tab = open_finished_in_two()
  tab.visit(copied(tab))
  expect tally(tab) == "0 letters sent · gold seal for 2"
  expect not tab.is_visible("Edit") and not tab.is_visible("Copy link")
  expect kept_postcards(tab)
    == ["Last orders: Yours · gold seal for 2", "Last orders: Received · gold seal for 2"]
  expect tab.texts(css(".kept .actions button")) == ["Copy", "Edit", "Delete", "Copy", "Delete"]
  tab.click(css(".kept li:last-child [aria-label='Copy Last orders']"))
  expect has_no_link(tab, "must be finished first")
}

test "a new title makes a new link, an edit takes the link away, and one that was sent stays" {
  set_time_limit(120s)
  title = "<b>Tea & 雨</b> #1?"
  tab = open_finished_in_two()
  sent = copied(tab)
  tab.click("Edit")
  tab.type("Title", "")
  expect has_no_link(tab, "needs a title")
  tab.type("Title", title)
  friend = open_tab(copied(tab), browser: "friend")
  expect friend.texts(css(".commission h2")) == [title] and friend.count(css("h2 b")) == 0
  expect tally(friend) == "0 letters sent · gold seal for 2"

  open_tray(tab, "Showers")
  tab.type("Colour of row 4's shower", "Purple ←")
  tab.click("Change it")
  expect has_no_link(tab, "must be finished first")
  tab.visit(sent)
  expect tab.texts(css(".commission h2")) == ["Last orders"]
  expect tab.count(css(".shower.from-west")) == 3 and tab.count(css(".shower.from-east")) == 0
}

test "a tab that missed an edit gives no link for the edited village" {
  tab = open_finished_in_two()
  var progress = saved(tab)
  expect saved_steps.revise(edit progress, :paint(0, :lane)) == :changed
  tab.store(:local, save_key, json.encode(progress), is_heard: false)
  expect has_no_link(tab, "must be finished first") and built(tab, "A1") == "lane"
}

test "a village that took 31 letters says why it has no link" {
  set_time_limit(120s)
  expect has_no_link(open_with_save(json.encode(largest(31))), "Your best is 31 letters")
}

test "a bad link gets a notice until it's dismissed, and the save is the same text" {
  set_time_limit(120s)
  (code, why) = each(
    (link_in_two[..link_in_two.size - 10], "it's damaged"),
    ("%E0%A4%A", "it's damaged"),
    (forged(:solution, "IV1"), "within its gold seal"),
    (forged(:showers, "R11"), "within its gold seal"),
    (forged(:showers, "R10T10"), "breaks the rules"),
  )
  before: Text? = each(some(old_save), none)
  tab = open_blank_tab()
  tab.store(:local, save_key, before)
  tab.visit("/#{code}")
  wait(1m)
  expect tab.count(css(".toast"), showing: why) == 1 and tab.stored(:local, save_key) == before
  expect tab.texts(css(".commission h2")) == ["1. First post"]
  tab.click("OK")
  expect tab.count(css(".toast")) == 0
}

test "a link that's opened on an unreadable save doesn't replace it untold or unkept" {
  tab = open_blank_tab()
  tab.store(:local, save_key, "zebra")
  tab.visit("/#{link_in_two}")
  expect tab.has_text(css(".toast"), "couldn't be read, so this is a new game")
  expect tab.stored(:local, save_key) == "zebra"
  tab.click("Wait")
  expect tab.stored(:local, "{save_key}.unread") == "zebra"
  expect tab.texts(css(".commission h2")) == ["Last orders"]
}

test "a link's village outlasts a reload, and the next move takes it from the inbox to the save" {
  tab = open_tab("/#{link_in_two}")
  tab.reload()
  expect tab.texts(css(".commission h2")) == ["Last orders"]
    and tab.is_visible("To the builder at …")
  tab.click("Wait")
  expect tab.stored_keys(:local) == [save_key]
  expect saved(tab).level().title == "Last orders"
}

test "with storage full, a link opens and says that it isn't saved, until a move saves it" {
  tab = open_with_save(old_save)
  tab.set_storage_full(true)
  tab.visit("/#{link_in_two}")
  expect tab.has_text(css(".toast"), "couldn't be saved on this device, so keep the link")
  wait_and_post(tab, 1, "E4")
  tab.set_storage_full(false)
  tab.click("Wait")
  tab.reload()
  expect built(tab, "E4") == "ale" and kept_postcards(tab).size == 1
}

test "moves that can't be saved neither lose a link's village nor keep going back to it" {
  tab = open_with_save(old_save)
  tab.visit("/#{link_in_two}")
  tab.set_storage_full(true)
  for _ in 0..2 { open_village(tab, "2. Happy accidents") }
  expect tab.texts(css(".commission h2")) == ["2. Happy accidents"]
  tab.reload()
  expect kept_postcards(tab) == ["Last orders: Received · gold seal for 2"]
}

test "a copy of village 1 is finished, sent and deleted, and an old save is as it was" {
  set_time_limit(120s)
  tab = open_with_save(old_save)
  tab.click("Villages")
  tab.click("Copy 1. First post")
  expect has_no_link(tab, "must be finished first") and built(tab, "F3") is none
  expect kept_postcards(tab) == ["First post: Your draft"]
    and tab.count(css(".kept .wax-seal")) == 0
  tab.click("Close")
  tab.click("Play")
  click_times(tab, "Wait", 2)
  send(tab, "bridge", "F3")
  click_times(tab, "Wait", 3)
  send(tab, "house", "H2")
  expect tally(open_tab(copied(tab), browser: "friend")) == "0 letters sent · gold seal for 2"

  tab.click("Villages")
  tab.click("Delete First post")
  expect tab.count(css(".kept .postcard")) == 1
  tab.click("Delete it")
  expect tab.count(css(".kept")) == 0 and tab.count(css(".postcard [aria-label='gold seal']")) == 1
  tab.click("Close")
  expect built(tab, "H2") == "house" and tally(tab) == "2 letters sent · gold seal for 2"
  tab.click("Album")
  expect tab.has_text(css(".intro"), "found 1 of the 30 tiles")
}

test "with 30 villages kept, a link that was received resumes, and a new one waits for room" {
  set_time_limit(120s)
  var progress = Progress()
  expect progress.receive(link.read(link_in_two))
  saved_steps.send(edit progress, 1, :stable, "E4")
  for number in 2..=30 { expect progress.make("No. {number}", design.blank()) }
  tab = open_with_save(json.encode(progress))
  before = tab.stored(:local, save_key)
  tab.visit("/#{link_in_three}")
  expect tab.has_text(css(".toast"), "keeps 30 villages") and tab.stored(:local, save_key) == before
  tab.click("OK")
  tab.visit("/#{link_in_two}")
  expect built(tab, "E4") == "ale" and kept_postcards(tab).size == 30
  tab.click("Delete No. 9")
  tab.click("Delete it")
  tab.visit("/#{link_in_three}")
  expect tally(tab) == "0 letters sent · gold seal for 3" and kept_postcards(tab).size == 30
}

test "two tabs that open the same link add one village" {
  (first, second) = (open_tab("/#{link_in_two}"), open_tab("/#{link_in_two}"))
  expect kept_postcards(first).size == 1 and kept_postcards(second).size == 1
}

test "a damaged link leaves the Album open, and a whole one closes it" {
  tab = open_tab("/")
  tab.click("Album")
  tab.visit("/#{link_in_two[..link_in_two.size - 3]}")
  expect tab.has_text(css(".toast"), "it's damaged") and tab.texts(css(".folder h2")) == ["Album"]
  tab.visit("/#{link_in_two}")
  expect tab.count(css(".folder")) == 0 and tab.texts(css(".commission h2")) == ["Last orders"]
}

test "a link that's opened during a walk ends it, and its letter is still built" {
  set_time_limit(120s)
  tab = open_tab("/")
  tab.click("Mute")
  tab.click("Post it")
  wait(500ms)
  expect tab.is_visible("Skip")
  tab.visit("/#{link_in_two}")
  expect not tab.is_visible("Skip") and tally(tab) == "0 letters sent · gold seal for 2"
  expect tab.is_visible("To the builder at …") and tab.count(css(".plots [aria-pressed=true]")) == 0
  expect tab.has_text(css(".toast"), "New in your album: RIDGE.")
  open_village(tab, "1. First post")
  expect built(tab, "F3") == "ridge" and tally(tab) == "1 letter sent · gold seal for 2"
}

test "a waiting link that's damaged is passed over without a notice" {
  tab = open_blank_tab()
  tab.store(:local, "{save_key}.link.1.cut", link_in_two[..link_in_two.size - 3])
  tab.store(:local, "{save_key}.link.2.whole", link_in_two)
  tab.visit("/")
  expect tab.texts(css(".commission h2")) == ["Last orders"] and tab.count(css(".toast")) == 0
  tab.click("Wait")
  expect kept_postcards(tab) == ["Last orders: Received · gold seal for 2"]
}
