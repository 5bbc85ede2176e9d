// Tests of saves that can be read, but that no play could have made.
import json
import test_tabs { css }
import ./app
import ./testing/page_steps { built, click_times, open_with_save, plot, post, promised, send }

with test_tabs

fn with_letters(letters: [Str]) -> Text {
  `{"journals": {"first_post": {"letters": [` + letters.join(",") + "]}}}"
}

test "Wait goes on drifting the showers after the most waits that a save can hold" {
  set_time_limit(120s)
  tab = open_with_save(`{"journals": {"first_post": {"waits": 4294967295}}}`)
  tab.click(plot("F3"))

  // That's 3 more than a whole number of laps, and the rain misses the carrier from 2 to 7.
  click_times(tab, "Wait", 4)
  expect promised(tab) == ["BRIDGE"]
  tab.click("Wait")
  expect promised(tab) == ["RIDGE"]
  post(tab)
  expect built(tab, "F3") == "ridge"
}

test "the album counts an accident once, and doesn't count a stocked word" {
  tab = open_with_save(`{"accidents": ["ridge", "ridge", "lane"]}`)
  tab.click("Album")
  expect tab.has_text(css(".intro"), "found 1 of the 30 tiles")
}

test "a saved letter builds nothing if its word isn't in the village's stock" {
  word = each("dragon", "stable")
  tab = open_with_save(with_letters([json.fill(`{"word": ?, "plot": 30, "waits": 0}`, word)]))
  expect built(tab, "D4") is none and tab.is_visible("0 letters sent · gold seal for 2")
}

test "a saved letter builds nothing once the village is finished" {
  tab = open_with_save(with_letters([
    `{"word": "bridge", "plot": 23, "waits": 2}`,
    `{"word": "house", "plot": 16, "waits": 3}`,
    `{"word": "bridge", "plot": 16, "waits": 0}`,
  ]))
  expect built(tab, "H2") == "house"
  expect tab.is_visible("Built with 2 letters, which earns the gold seal.")
}

test "a result that nobody could get earns no seal, and doesn't stand in the way of a real one" {
  set_time_limit(120s)
  tab = open_with_save(`{"fewest_letters": {"first_post": 1, "roses": -3, "open_country": 0}}`)
  tab.click("Villages")
  expect tab.count(css(".postcard .wax-seal")) == 0
  tab.click("Close")
  click_times(tab, "Wait", 2)
  send(tab, "bridge", "F3")
  click_times(tab, "Wait", 3)
  send(tab, "house", "H2")
  tab.click("Villages")
  expect tab.count(css(".postcard [aria-label='gold seal']")) == 1
}

fn with_kept(stock: Str, wishes: Str, is_received: Bool) -> Text {
  map = json.encode(List.filled(54, "grass"))
  `{"level_id": "kept-1", "kept": {"kept-1": {"title": "Edited", "is_received": `
    + "{is_received}"
    + `, "design": {"post_office": 28, "map": `
    + "{map}, \"stock\": {stock}, \"wishes\": {wishes}"
    + "}}}}"
}

test "a kept village that breaks the rules for making one makes the save unreadable" {
  is_broken = each(true, false)
  wish = json.fill(`[{"word": "pine", "plot": ?}]`, if is_broken { 28 } else { 29 })
  tab = open_with_save(with_kept(`["pine"]`, wish, false))
  expect tab.count(css(".toast"), showing: "couldn't be read") == Int(is_broken)
  expect tab.texts(css(".commission h2")) == [if is_broken { "1. First post" } else { "Edited" }]
}

test "a received village with nothing to post gives way to the first, and can be deleted" {
  tab = open_with_save(with_kept("[]", "[]", true))
  expect tab.texts(css(".commission h2")) == ["1. First post"]
  tab.click("Villages")
  tab.click("Delete Edited")
  tab.click("Delete it")
  expect tab.count(css(".kept")) == 0
}
