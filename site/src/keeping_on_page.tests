// Tests of editing, copying and deleting villages on the page, from one tab or two.
import json
import test_tabs { BrowserTab, css, open_tab }
import ./app
import ./design
import ./progress { Progress }
import ./testing/page_steps {
  built, click_times, has_no_link, kept_postcards, miss_moves, open_tray, open_unplayed,
  open_village, open_with_save, plot, promised, put, save_key, wait_and_post,
}
import ./testing/samples { last_orders, two_ways }
import ./testing/saved_steps { finish_in_three, made }

with test_tabs

fn open_finished() -> BrowserTab {
  var progress = made("Last orders", last_orders())
  finish_in_three(edit progress)
  open_with_save(json.encode(progress))
}

const colour = "Colour of row 4's shower"

test "a new title clears nothing, and a new shower asks before it clears the letters and the seal" {
  set_time_limit(120s)
  title = "<b>Tea & 雨</b> #1?"
  tab = open_finished()
  tab.click("Edit")
  tab.type("Title", title)
  expect kept_postcards(tab) == ["{title}: Yours · gold seal for 3"]
  expect tab.count(css(".kept [aria-label='gold seal']")) == 1
  tab.click("Close")

  before = tab.stored(:local, save_key)
  open_tray(tab, "Showers")
  tab.type(colour, "Purple ←")
  tab.click("Cancel")
  expect tab.stored(:local, save_key) == before and tab.value(colour) == "west"

  tab.type(colour, "Purple ←")
  tab.click("Change it")
  tab.click("Play")
  expect tab.texts(css(".commission h2")) == [title]
    and tab.texts(css(".tally")) == ["0 letters sent"]
  tab.click(plot("E4"))
  for _ in 0..9 {
    expect promised(tab) is ["STABLE" | "TABLE"]
    tab.click("Wait")
  }

  expect kept_postcards(tab) == ["{title}: Your draft"] and tab.count(css(".wax-seal")) == 0
}

test "an edit that's refused, or changes nothing, doesn't ask" {
  tab = open_finished()
  tab.click("Edit")
  put(tab, "lane", "C4")
  put(tab, "pine", "E4")
  tab.click("Play")
  expect tab.is_visible("Built with 3 letters, which earns the gold seal.")
}

// Two tabs on the unplayed village, which hear nothing of each other's moves.
fn open_two() -> (BrowserTab, BrowserTab) {
  save = json.encode(made("Last orders", last_orders()))
  (open_with_save(save), open_with_save(save, browser: "other"))
}

test "a finish in a tab that missed an edit doesn't count for the edited village" {
  set_time_limit(120s)
  (tab, other) = open_two()
  wait_and_post(tab, 1, "E4")
  click_times(tab, "Wait", 6)
  tab.click(plot("C3"))

  // The same two letters would finish the edited village too.
  other.store(:local, save_key, tab.stored(:local, save_key))
  other.click("Edit")
  put(other, "lane", "A1")
  other.click("Change it")
  other.click("Play")
  miss_moves(tab, other)
  expect tab.is_visible("That's the plan!")
  tab.click("Post it")
  expect tab.stored(:local, save_key) == other.stored(:local, save_key)
  expect built(tab, "A1") == "lane" and tab.texts(css(".tally")) == ["0 letters sent"]
}

test "an edit in a tab that missed a letter doesn't clear it unasked" {
  set_time_limit(120s)
  (tab, other) = open_two()
  tab.click("Edit")
  wait_and_post(other, 1, "E4")
  miss_moves(tab, other)
  put(tab, each("pine", "lane"), "A1")
  expect tab.stored(:local, save_key) == other.stored(:local, save_key)
  expect built(tab, "E4") == "ale" and tab.has_text(css(".toast"), "nothing was changed")
}

test "a village that another tab plays while the question is open isn't deleted" {
  set_time_limit(120s)
  tab = open_unplayed()
  other = open_tab("/")
  tab.click("Villages")
  tab.click("Delete Last orders")
  wait_and_post(other, 1, "E4")
  tab.click("Delete it")
  expect built(other, "E4") == "ale" and tab.has_text(css(".toast"), "nothing was changed")
}

test "a village can be deleted while its carrier is on the way" {
  set_time_limit(120s)
  tab = open_unplayed()
  tab.click(plot("E4"))
  tab.click("Post it")
  tab.click("Villages")
  tab.click("Delete Last orders")
  tab.click("Delete it")
  expect tab.count(css(".kept")) == 0
  tab.click("Close")
  expect tab.texts(css(".commission h2")) == ["1. First post"] and promised(tab) == []
}

test "a tab that missed a new village doesn't lose it by making another" {
  set_time_limit(120s)
  (tab, other) = open_two()
  other.click("Villages")
  other.click("Copy 2. Happy accidents")
  miss_moves(tab, other)
  tab.click("Villages")
  tab.click("Copy Open country")
  expect kept_postcards(tab)
    == ["Last orders: Your draft", "Happy accidents: Your draft", "Open country: Your draft"]
}

test "a copy is of the village as it starts, and editing it leaves the first alone" {
  set_time_limit(120s)
  tab = open_finished()
  tab.click("Villages")
  tab.click("Copy Last orders")
  expect built(tab, "E4") is none and tab.texts(css(".plan text")) == ["ALE", "TABLE"]
  put(tab, "pine", "A1")
  tab.type("Title", "Second")
  open_village(tab, "Last orders")
  expect built(tab, "A1") is none and tab.is_visible("All as planned!")
  expect kept_postcards(tab) == ["Last orders: Yours · gold seal for 3", "Second: Your draft"]
}

test "a copy of the open country needs a blueprint, and isn't free play" {
  tab = open_tab("/")
  tab.click("Villages")
  tab.click("Copy Open country")
  tab.click("Play")
  expect page_steps.refusal(tab) == "It needs a blueprint before it can be played."
}

test "with 30 villages kept, another is refused with the reason, until one is deleted" {
  set_time_limit(120s)
  var progress = Progress()
  for number in 1..=30 { expect progress.make("No. {number}", design.blank()) }
  tab = open_with_save(json.encode(progress))
  before = tab.stored(:local, save_key)
  tab.click("Villages")
  for label in ["Make a village", "Copy No. 3", "Copy 1. First post"] {
    tab.click(label)
    expect tab.count(css(".toast"), showing: "keeps 30 villages") == 1
    expect tab.stored(:local, save_key) == before
    tab.click("OK")
  }

  tab.click("Delete No. 7")
  tab.click("Cancel")
  expect tab.count(css(".kept .postcard")) == 30
  tab.click("Delete No. 7")
  tab.click("Delete it")
  tab.click("Make a village")
  names = kept_postcards(tab)
  expect names.size == 30
    and names[6] == "No. 8: Your draft"
    and names[29] == "Untitled: Your draft"
}

test "a tab that missed a village's deletion copies no link for it, and catches up" {
  set_time_limit(120s)
  var progress = made("Two ways", two_ways())
  saved_steps.send(edit progress, 0, :lane, "C4")
  saved_steps.send(edit progress, 0, :house, "C3")
  save = json.encode(progress)
  (tab, other) = (open_with_save(save), open_with_save(save, browser: "other"))
  other.click("Villages")
  other.click("Delete Two ways")
  other.click("Delete it")
  miss_moves(tab, other)
  expect tab.texts(css(".commission h2")) == ["Two ways"] and tab.is_visible("All as planned!")
  expect has_no_link(tab, "Another tab has moved the game on")
  expect tab.texts(css(".commission h2")) == ["1. First post"]
}
