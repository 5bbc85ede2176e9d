// Tests of what each of the workshop's controls does, and what it refuses.
import test_tabs { css, open_tab, role }
import ./testing/page_steps {
  built, make_last_orders, make_two_ways, make_village, open_tray, open_village, open_with_save,
  plot, post, put, refusal, save_key, saved, wait_and_post,
}
import ./testing/samples { last_orders, shower }

with test_tabs

test "a new village is grass and a post office, and can't be played yet" {
  tab = open_tab("/")
  make_village(tab)
  expect tab.count(css(".plots [aria-label$=', grass']")) == 53
  expect tab.is_visible("B4, post office") and tab.value("Title") == ""
  tab.click("Play")
  expect refusal(tab) == "It needs a title, a stamp and a blueprint before it can be played."
  tab.type("Title", "Mud")
  tab.click("Play")
  expect refusal(tab) == "It needs a stamp and a blueprint before it can be played."
}

test "the map is drawn as it's painted, and the draft outlasts a reload" {
  set_time_limit(120s)
  tab = open_tab("/")
  make_village(tab)
  put(tab, "river", "E2")
  put(tab, "bridge", "E2")
  put(tab, "pine", "A1")
  put(tab, "post office", "H6")
  tab.type("Title", " Two  spaces ")
  tab.reload()
  expect built(tab, "E2") == "bridge" and built(tab, "A1") == "pine"
  expect tab.is_visible("H6, post office") and tab.is_visible("B4, grass")
  expect tab.value("Title") == " Two  spaces "
  put(tab, "grass", "E2")
  expect tab.is_visible("E2, grass") and built(tab, "E2") is none
}

test "a refusal stays until the next edit" {
  tab = open_tab("/")
  make_village(tab)
  put(tab, "boat", "A1")
  expect refusal(tab) == "Bridges and boats stand on rivers." and built(tab, "A1") is none
  put(tab, "river", "A1")
  expect refusal(tab) == ""
}

test "a forty-first character is refused, and the field shows the title that's kept" {
  set_time_limit(120s)
  tab = open_tab("/")
  make_village(tab)
  tab.type("Title", "x".repeat(41))
  expect refusal(tab) == "A title can have at most 40 characters."
  expect tab.value("Title") == "x".repeat(40)
}

test "a draft has a postcard, which leads back to the workshop" {
  set_time_limit(120s)
  tab = open_tab("/")
  make_village(tab)
  put(tab, "pine", "I6")
  open_village(tab, "1. First post")
  expect tab.is_visible("Post it")
  open_village(tab, "Untitled")
  expect built(tab, "I6") == "pine" and not tab.is_visible("Post it")
}

test "in the workshop, the game's keys and tools change no village" {
  set_time_limit(120s)
  tab = open_tab("/")
  post(tab)
  make_village(tab)
  before = tab.stored(:local, save_key)
  for key in ["w", "u", "p", "q"] { tab.press_in(plot("B4"), key) }
  expect tab.stored(:local, save_key) == before
  expect tab.is_disabled("Undo") and tab.is_disabled("Start over")
}

test "a village that's been made can be played, by the usual rules and with no hint" {
  set_time_limit(120s)
  tab = make_last_orders()
  expect saved(tab).own_village()?.design == last_orders()
    and tab.texts(css(".plan text")) == ["ALE", "TABLE"]
  tab.click("Play")
  expect tab.texts(css(".commission h2")) == ["Last orders"] and tab.count(css(".hint")) == 0
  expect tab.texts(css(".tally")) == ["0 letters sent"]
    and tab.texts(css(".stamps button")) == ["stable"]
  wait_and_post(tab, 1, "E4")
  tab.reload()
  expect built(tab, "E4") == "ale"
  wait_and_post(tab, 6, "C3")
  expect tab.is_visible("Built with 2 letters, which earns the gold seal.")
  tab.click("Villages")
  expect tab.count(css(".kept .postcard [aria-label='gold seal']")) == 1
  expect tab.count(css(".postcard .wax-seal")) == 1
}

test "each edit that breaks a rule is refused with its reason, and changes nothing" {
  set_time_limit(120s)
  tab = make_last_orders()
  before = tab.stored(:local, save_key)
  put(tab, "house", "B4")
  expect refusal(tab) == "A blueprint can't share a plot with the post office."
  put(tab, "lane", "C4")
  expect refusal(tab) == "A blueprint can't share a plot with the very tile that it asks for."
  open_tray(tab, "Showers")
  tab.click(plot("G4"))
  expect refusal(tab) == "That row has a shower already, and can only have one."
  open_tray(tab, "Map")
  put(tab, "pine", "E4")
  expect refusal(tab) == "A blueprint can't share a plot with scenery."
  put(tab, "river", "B4")
  expect refusal(tab) == "The post office stands on grass, with nothing else on its plot."
  tab.paste("Title", "x".repeat(41))
  expect refusal(tab) == "A title can have at most 40 characters."
  expect tab.stored(:local, save_key) == before and tab.value("Title") == "Last orders"
}

test "a ninth blueprint is refused, until one is removed" {
  set_time_limit(120s)
  tab = make_last_orders()
  for spot in "A1 B1 C1 D1 E1 F1".words() { tab.click(plot(spot)) }
  before = tab.stored(:local, save_key)
  tab.click(plot("G1"))
  expect refusal(tab) == "A village can have at most 8 blueprints."
  expect tab.count(css(".plan")) == 8 and tab.stored(:local, save_key) == before
  tab.click("Remove ALE at E4")
  tab.click(plot("G1"))
  expect tab.is_visible("G1, grass, blueprint for table") and tab.is_visible("E4, grass")
}

test "a maker is offered the 20 stamps, and as blueprints only the words in the album" {
  set_time_limit(120s)
  has_ale = each(false, true)
  tab = open_with_save(if has_ale { `{"accidents": ["ale"]}` } else { `{}` })
  make_village(tab)
  open_tray(tab, "Stock")
  expect tab.count(css(".choice")) == 20
  open_tray(tab, "Blueprints")
  expect tab.count(role(:radio)) == 20 + Int(has_ale)
    and tab.count(role(:radio, "ale")) == Int(has_ale)
}

test "a shower's start, colour and length can be set, and it can be removed" {
  set_time_limit(120s)
  tab = open_tab("/")
  make_village(tab)
  open_tray(tab, "Showers")
  tab.click(plot("C5"))
  tab.click(plot("C2"))
  tab.type("Start of row 5's shower", "I5")
  tab.type("Colour of row 5's shower", "Purple ←")
  tab.type("Length of row 5's shower", "9")
  expect saved(tab).own_village()?.design.showers
    == [shower("I5", 9, :east), shower("C2", 1, :west)]
  tab.click("Remove row 2's shower")
  expect saved(tab).own_village()?.design.showers == [shower("I5", 9, :east)]
  expect tab.count(css(".shower.from-west")) == 0 and tab.count(css(".shower.from-east")) == 3
}

test "random clicking in the workshop breaks nothing" {
  set_time_limit(120s)
  make_last_orders().run_random_steps(120)
}

test "in the workshop the arrows only move, and a plot's label names its blueprint" {
  set_time_limit(120s)
  tab = make_two_ways()
  open_tray(tab, "Map")
  put(tab, "pine", "A1")
  for key in ["left", "up"] {
    tab.press(key)
    expect tab.is_focused("A1, pine")
  }

  tab.press("right")
  expect tab.is_focused("B1, grass")
  expect tab.name_of(plot("C3")) == "C3, grass, blueprint for house"
  tab.click("Play")
  expect tab.name_of(plot("C3")) == "C3, grass"
}
