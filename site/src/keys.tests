import test_tabs { css, open_tab }
import ./testing/page_steps { built, open_village, plot, press_each, promised, send }

with test_tabs

test "a village can be finished from the keyboard" {
  set_time_limit(120s)
  tab = open_tab("/")
  press_each(tab, "w w w q p p n w w w")
  expect built(tab, "F3") == "bridge"
  tab.focus(plot("F3"))
  press_each(tab, "right right up")
  expect tab.is_focused(plot("H2")) and promised(tab) == ["HOUSE"]
  press_each(tab, "p p")
  expect tab.is_visible("All as planned!") and tab.is_focused("Next village")
}

test "the arrows stop at the edge of the map" {
  tab = open_tab("/")
  tab.click(plot("I1"))
  press_each(tab, "right up")
  expect tab.is_focused(plot("I1"))
}

test "keys change nothing while a letter is on its way" {
  tab = open_tab("/")
  press_each(tab, "p w w u n")
  expect promised(tab) == ["RIDGE"]
  tab.press("p")
  expect built(tab, "F3") == "ridge" and tab.is_disabled("Take back a wait")
  tab.press("u")
  expect built(tab, "F3") is none
}

test "keys change nothing behind the help" {
  tab = open_tab("/")
  tab.click("How to play")
  expect tab.is_visible("BRIDGE → RIDGE") and tab.is_visible("BRIDGE → BRIDE")
  press_each(tab, "w w p escape")
  expect promised(tab) == ["RIDGE"] and built(tab, "F3") is none
}

fn hold(tab: test_tabs.BrowserTab, key: Str) {
  tab.key_down(key)
  for _ in 0..4 { tab.key_repeat(key) }
  tab.key_up(key)
}

fn open_with_three_letters() -> test_tabs.BrowserTab {
  tab = open_tab("/")
  tab.click("Mute")
  open_village(tab, "Open country")
  for address in ["B5", "B6", "A6"] { send(tab, "lane", address) }
  tab
}

test "holding U takes back one letter, and pressing it again takes another" {
  set_time_limit(120s)
  tab = open_with_three_letters()
  hold(tab, "u")
  expect built(tab, "A6") is none and built(tab, "B6") == "lane"
  tab.press("u")
  expect built(tab, "B6") is none and built(tab, "B5") == "lane"
}

test "no key that's held down costs more than one letter" {
  set_time_limit(300s)
  key = each(commands.map(command => copy command.keys) + ["enter", "space"])
  tab = open_with_three_letters()
  tab.click(plot("C6"))
  tab.focus("Undo")
  hold(tab, key)
  if tab.is_visible("Skip") { tab.click("Skip") }
  expect tab.texts(css(".tally")) is ["2 letters sent" | "3 letters sent" | "4 letters sent"]
}
