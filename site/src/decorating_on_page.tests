// Tests of decorating a village on the page.
import json
import test_tabs { BrowserTab, css, open_tab }
import ./app
import ./testing/page_steps {
  built, click_times, copied, has_no_link, kept_postcards, miss_moves, open_finished_in_two,
  open_unplayed, open_village, open_with_save, play_again, plot, promised, put, refusal, save_key,
  send, tally, wait_and_post,
}
import ./testing/sample_links { link_in_two }
import ./testing/samples { two_ways }
import ./testing/saved_steps { made }

with test_tabs

const question = "Change this village?"
const gold_for_two = "Built with 2 letters, which earns the gold seal."
const seal_depends = "Your best finish builds on that plot, and your seal depends on it."

fn decorate(tab: BrowserTab, choice: Str, address: Str) {
  put(tab, choice, address)
  expect not tab.is_visible(question) and refusal(tab) == ""
  expect tab.is_visible("{address}, {choice}")
}

fn open_decorated() -> BrowserTab {
  tab = open_finished_in_two()
  tab.click("Edit")
  decorate(tab, "pine", "H1")
  decorate(tab, "house", "A6")
  tab
}

fn tiles(tab: BrowserTab, addresses: Str) -> Text {
  addresses.words().list().map(address => built(tab, address) else "-").join(" ")
}

test "decorating keeps the letters and the seal, and gives a new link with the same gold seal" {
  set_time_limit(120s)
  tab = open_decorated()
  expect tab.has_text(css(".heading"), "Scenery is free to change.")
  tab.reload()
  tab.click("Play")
  expect tiles(tab, "H1 A6 E4 C3") == "pine house ale table"
  expect tally(tab) == "2 letters sent · gold seal for 2" and tab.is_visible(gold_for_two)
  sent = copied(tab)
  expect sent != "/#{link_in_two}"

  friend = open_tab(sent, browser: "friend")
  friend.click("Mute")
  expect tiles(friend, "H1 A6 E4 C3") == "pine house - -"
  wait_and_post(friend, 1, "E4")
  wait_and_post(friend, 6, "C3")
  expect friend.is_visible(gold_for_two)
  friend.visit("/#{link_in_two}")
  expect tiles(friend, "H1 A6 E4 C3") == "- - - -" and kept_postcards(friend).size == 2
}

test "swapping scenery and taking it away brings the first link back" {
  set_time_limit(120s)
  tab = open_decorated()
  decorate(tab, "larch", "H1")
  decorate(tab, "grass", "H1")
  decorate(tab, "grass", "A6")
  expect copied(tab) == "/#{link_in_two}"
  expect kept_postcards(tab) == ["Last orders: Yours · gold seal for 2"]
  expect tab.count(css(".kept [aria-label='gold seal']")) == 1
}

test "decorating an unfinished village keeps its letter, its weather and Undo" {
  set_time_limit(120s)
  tab = open_unplayed()
  wait_and_post(tab, 1, "E4")
  click_times(tab, "Wait", 6)
  tab.click("Edit")
  decorate(tab, "hedge", "C5")
  tab.click("Play")
  expect tiles(tab, "E4 C5") == "ale hedge" and tally(tab) == "1 letter sent"
  tab.click(plot("C3"))
  expect promised(tab) == ["TABLE"]
  tab.click(plot("C5"))
  expect tab.is_visible("What stands there is listed, and has to stay.")
  expect has_no_link(tab, "must be finished first")
  tab.click("Undo")
  expect tiles(tab, "E4 C5") == "- hedge"
}

test "a copy's boats and old scenery are free to change, and village 1 keeps its own" {
  set_time_limit(120s)
  tab = open_with_save(`{}`)
  tab.click("Villages")
  tab.click("Copy 1. First post")
  tab.click("Play")
  click_times(tab, "Wait", 2)
  send(tab, "bridge", "F3")
  click_times(tab, "Wait", 3)
  send(tab, "house", "H2")
  tab.click("Edit")
  decorate(tab, "boat", "F1")
  decorate(tab, "river", "G6")
  decorate(tab, "grass", "A1")
  friend = open_tab(copied(tab), browser: "friend")
  expect tally(friend) == "0 letters sent · gold seal for 2"
  expect tiles(friend, "F1 G6 A1") == "boat - -"

  put(tab, "grass", "F1")
  expect tab.is_visible(question)
  tab.click("Cancel")
  open_village(tab, "1. First post")
  expect tiles(tab, "F1 G6 A1") == "- boat pine"
}

test "painting that changes more than scenery asks first, and a no changes nothing" {
  set_time_limit(120s)
  tab = open_decorated()
  before = tab.stored(:local, save_key)
  for (choice, address) in [("pine", "C4"), ("lane", "G1"), ("river", "H1")] {
    put(tab, choice, address)
    expect tab.is_visible(question)
    tab.click("Cancel")
    expect tab.stored(:local, save_key) == before
  }
}

test "scenery that breaks a rule is refused with its reason, and the seal and the link stay" {
  set_time_limit(120s)
  tab = open_decorated()
  (before, sent) = (tab.stored(:local, save_key), copied(tab))
  for (choice, address, reason) in [
    ("pine", "E4", "A blueprint can't share a plot with scenery."),
    ("pine", "B4", "The post office stands on grass, with nothing else on its plot."),
    ("boat", "G1", "Bridges and boats stand on rivers."),
  ] {
    put(tab, choice, address)
    expect refusal(tab) == reason and not tab.is_visible(question)
    expect tab.stored(:local, save_key) == before and copied(tab) == sent
  }
}

test "scenery that would turn a letter away is refused with its reason" {
  set_time_limit(120s)
  tab = open_unplayed()
  wait_and_post(tab, 7, "C5")
  tab.click("Edit")
  put(tab, "pine", "C5")
  expect refusal(tab) == "One of your letters has built on that plot. Undo that letter first."
  tab.click("Play")
  wait_and_post(tab, 1, "E4")
  wait_and_post(tab, 6, "C3")
  expect tiles(tab, "C5 E4 C3") == "stable ale table"
  sent = copied(tab)

  play_again(tab)
  tab.click("Edit")
  put(tab, "pine", "C5")
  expect refusal(tab) == seal_depends
  expect tiles(tab, "C5") == "-" and copied(tab) == sent
}

test "a tab that missed a pine only catches up, and says so" {
  set_time_limit(120s)
  tab = open_finished_in_two()
  tab.click("Edit")
  other = open_with_save(tab.stored(:local, save_key) else "", browser: "other")
  decorate(other, "pine", "H1")
  miss_moves(tab, other)
  put(tab, "bush", "H2")
  expect tab.has_text(css(".toast"), "nothing was changed") and tiles(tab, "H1 H2") == "pine -"
  expect tab.stored(:local, save_key) == other.stored(:local, save_key)
  tab.click("Play")
  expect tab.is_visible(gold_for_two)
}

fn finish_by(tab: BrowserTab, lanes: [Str]) {
  for spot in lanes { send(tab, "lane", spot) }
  send(tab, "house", "C3")
}

// "Two ways", finished by a lane at C4 and then cleared, and its link.
fn open_two_ways() -> (BrowserTab, Text) {
  tab = open_with_save(json.encode(made("Two ways", two_ways())))
  finish_by(tab, ["C4"])
  sent = copied(tab)
  play_again(tab)
  (tab, sent)
}

test "a plot of the best finish can be decorated while a finish as short stands without it" {
  set_time_limit(120s)
  (tab, first_link) = open_two_ways()
  finish_by(tab, ["B3"])
  expect copied(tab) == first_link
  tab.click("Edit")
  decorate(tab, "pine", "C4")
  tab.click("Play")
  expect tiles(tab, "C4 B3 C3") == "pine lane house"
  expect tally(tab) == "2 letters sent · gold seal for 2" and tab.is_visible(gold_for_two)

  friend = open_tab(copied(tab), browser: "friend")
  friend.click("Mute")
  expect tiles(friend, "C4 B3 C3") == "pine - -"
  expect tally(friend) == "0 letters sent · gold seal for 2"
  finish_by(friend, ["B3"])
  expect friend.is_visible(gold_for_two)

  play_again(tab)
  tab.click("Edit")
  put(tab, "pine", "B3")
  expect refusal(tab) == seal_depends
}

test "a longer finish doesn't free a plot of the best one" {
  set_time_limit(120s)
  (tab, first_link) = open_two_ways()
  finish_by(tab, ["B3", "B2"])
  tab.click("Edit")
  put(tab, "pine", "C4")
  expect refusal(tab) == seal_depends and copied(tab) == first_link
  expect kept_postcards(tab) == ["Two ways: Yours · gold seal for 2"]
  expect tab.count(css(".kept [aria-label='gold seal']")) == 1
}

test "a finish that takes the best one's place loses its laps of waiting in the link alone" {
  set_time_limit(120s)
  tab = open_with_save(json.encode(made("Two ways", two_ways())))
  finish_by(tab, ["C4"])
  tab.click("Edit")
  put(tab, "pine", "C4")
  expect refusal(tab) == seal_depends
  tab.click("Play")
  play_again(tab)
  click_times(tab, "Wait", 10)
  finish_by(tab, ["B3"])
  tab.click("Edit")
  decorate(tab, "pine", "C4")

  // "0J1" is LANE to B3, after one wait.
  expect copied(tab).ends_with("0J1EK0.001M001v001n000W001v001Z001x001r.e365fb82")
  tab.click("Play")
  click_times(tab, "Undo", 2)
  click_times(tab, "Take back a wait", 10)
  expect tab.is_disabled("Take back a wait")
}
