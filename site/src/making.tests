import test_tabs { css, open_tab }
import ./page_steps { built, make_village, open_village, plot, post, put, refusal, save_key }

with test_tabs

test "a new village is grass and a post office, and can't be played yet" {
  tab = open_tab("/")
  make_village(tab)
  expect tab.count(css(".plots [aria-label$=', grass']")) == 53
  expect tab.is_visible("B4, post office") and tab.value("Title") == ""
  tab.click("Play")
  expect refusal(tab) == "It needs a title, a stamp and a blueprint before it can be played."
  tab.type("Title", "Mud")
  tab.click("Play")
  expect refusal(tab) == "It needs a stamp and a blueprint before it can be played."
}

test "the map is drawn as it's painted, and the draft outlasts a reload" {
  set_time_limit(120s)
  tab = open_tab("/")
  make_village(tab)
  put(tab, "river", "E2")
  put(tab, "bridge", "E2")
  put(tab, "pine", "A1")
  put(tab, "post office", "H6")
  tab.type("Title", " Two  spaces ")
  tab.reload()
  expect built(tab, "E2") == "bridge" and built(tab, "A1") == "pine"
  expect tab.is_visible("H6, post office") and tab.is_visible("B4, grass")
  expect tab.value("Title") == " Two  spaces "
  put(tab, "grass", "E2")
  expect tab.is_visible("E2, grass") and built(tab, "E2") is none
}

test "a refusal stays until the next edit" {
  tab = open_tab("/")
  make_village(tab)
  put(tab, "boat", "A1")
  expect refusal(tab) == "Bridges and boats stand on rivers." and built(tab, "A1") is none
  put(tab, "river", "A1")
  expect refusal(tab) == ""
}

test "a forty-first character is refused, and the field shows the title that's kept" {
  set_time_limit(120s)
  tab = open_tab("/")
  make_village(tab)
  tab.type("Title", "x".repeat(41))
  expect refusal(tab) == "A title can have at most 40 characters."
  expect tab.value("Title") == "x".repeat(40)
}

test "a draft has a postcard, which leads back to the workshop" {
  set_time_limit(120s)
  tab = open_tab("/")
  make_village(tab)
  put(tab, "pine", "I6")
  open_village(tab, "1. First post")
  expect tab.is_visible("Post it")
  open_village(tab, "Untitled")
  expect built(tab, "I6") == "pine" and not tab.is_visible("Post it")
}

test "in the workshop, the game's keys and tools change no village" {
  set_time_limit(120s)
  tab = open_tab("/")
  post(tab)
  make_village(tab)
  before = tab.stored(:local, save_key)
  for key in ["w", "u", "p", "q"] { tab.press_in(plot("B4"), key) }
  expect tab.stored(:local, save_key) == before
  expect tab.is_disabled("Undo") and tab.is_disabled("Start over")
}
