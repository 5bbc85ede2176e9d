// Tests of titles that show nothing.
import json
import test_tabs { css, open_tab }
import ./app
import ./link
import ./progress { Progress }
import ./testing/page_steps {
  built, copied, has_no_link, kept_postcards, make_two_ways, open_village, refusal,
  open_finished_in_two, open_with_save, save_key, tally, wait_and_post,
}
import ./testing/sample_links { link_in_two, link_titled }
import ./testing/samples { last_orders, old_save }
import ./testing/saved_steps { finish_in_two, made, send }

with test_tabs

test "a title of one zero-width space withholds the link, until there's a title again" {
  tab = open_finished_in_two()
  tab.click("Edit")
  tab.type("Title", "\u{200B}")
  expect has_no_link(tab, "needs a title")
  tab.type("Title", "Last orders")
  expect copied(tab) == "/#{link_in_two}"
}

test "a link whose title shows nothing is refused with a notice, and the save is untouched" {
  tab = open_with_save(old_save)
  keys = tab.stored_keys(:local)
  tab.visit("/#{link_titled(each("\u{200B}", "\u{0}", "\u{2060} \u{200B}"))}")
  expect tab.has_text(css(".toast"), "That link wasn't opened")
  expect tab.stored(:local, save_key) == old_save and tab.stored_keys(:local) == keys
  expect kept_postcards(tab) == []
}

test "a title of one family emoji goes through a link unchanged" {
  family = "👨\u{200D}👩\u{200D}👧\u{200D}👦"
  tab = open_finished_in_two()
  tab.click("Edit")
  tab.type("Title", family)
  expect open_tab(copied(tab), browser: "friend").texts(css(".commission h2")) == [family]
}

// The last release let a zero-width space be a title.
fn untitled(progress: Progress) -> Text { json.encode(progress).replace("Last orders", "\u{200B}") }

test "a received village that was saved with such a title can be played, copied and deleted" {
  set_time_limit(120s)
  var progress = json.decode<Progress>(old_save)
  expect progress.receive(link.read(link_in_two))
  send(edit progress, 1, :stable, "E4")
  tab = open_with_save(untitled(progress))
  expect tab.count(css(".toast")) == 0 and tab.texts(css(".commission h2")) == ["Untitled"]
  expect built(tab, "E4") == "ale"
  wait_and_post(tab, 6, "C3")
  expect kept_postcards(tab) == ["Untitled: Received · gold seal for 2"]
  expect tab.count(css(".postcard [aria-label='gold seal']")) == 2
  tab.click("Copy Untitled")
  tab.type("Title", "Mine")
  tab.click("Villages")
  tab.click("Delete Untitled")
  tab.click("Delete it")
  tab.click("Close")
  expect kept_postcards(tab) == ["Mine: Your draft"]
}

test "a maker's village that was saved with such a title waits in the workshop for a new one" {
  var progress = made("Last orders", last_orders())
  finish_in_two(edit progress)
  tab = open_with_save(untitled(progress))
  expect tab.is_visible("Workshop") and has_no_link(tab, "needs a title")
  tab.type("Title", "Last orders")
  expect tab.value("Title") == "Last orders" and copied(tab) == "/#{link_in_two}"
  tab.click("Play")
  expect tally(tab) == "2 letters sent · gold seal for 2" and built(tab, "C3") == "table"
}

test "a draft whose title was blanked opens in the workshop, and stays there as one is typed" {
  set_time_limit(120s)
  tab = make_two_ways()
  tab.click("Play")
  tab.click("Edit")
  tab.type("Title", "")
  expect has_no_link(tab, "must be finished first")
  tab.click("Play")
  expect refusal(tab) == "It needs a title before it can be played."
  open_village(tab, "1. First post")
  open_village(tab, "Untitled")
  expect tab.is_visible("Workshop")
  tab.type("Title", "T")
  tab.reload()
  expect tab.is_visible("Workshop")
  tab.click("Play")
  expect tab.texts(css(".commission h2")) == ["T"]
}
