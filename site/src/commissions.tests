import test_tabs { BrowserTab, becomes_true, css, open_tab, wait }
import ./app
import ./levels
import ./testing/page_steps { built, click_times, open_village, plot, post, promised, send }
import ./testing/solutions

with test_tabs

fn solve(tab: BrowserTab, level_id: Str) {
  for move in solutions.moves(level_id) {
    click_times(tab, "Wait", move.waits)
    send(tab, move.word.name, move.address)
  }
}

test "README.md's example plays village 1 to its gold seal" {
  set_time_limit(120s)
  tab = open_tab("/")
  tab.click("Mute")
  expect tab.is_visible("Will arrive as RIDGE")
  click_times(tab, "Wait", 2)
  expect tab.is_visible("Will arrive as BRIDGE")
  tab.click("Post it")
  wait(10s)
  tab.click(css(".stamps button", text: "house"))
  tab.click(plot("H2"))
  expect tab.is_visible("Will arrive as HOSE")
  click_times(tab, "Wait", 3)
  expect tab.is_visible("Will arrive as HOUSE")
  tab.click("Post it")
  wait(10s)
  expect tab.is_visible("Built with 2 letters, which earns the gold seal.")
}

test "every commission can be played through to a gold seal, one after another" {
  set_time_limit(300s)
  tab = open_tab("/")

  // Sound would move the test to Chromium, which is much slower.
  tab.click("Mute")
  for index, level in levels.all[..10] {
    expect tab.texts(css(".commission h2")) == ["{index + 1}. {level.title}"]
    solve(tab, level.id)
    par = level.par else panic("each of the ten has a gold seal")
    expect tab.is_visible("Built with {par} letters, which earns the gold seal.")
    expect tab.count(css(".plan")) == 0
    tab.click(css(".thanks .primary"))
  }

  expect tab.texts(css(".commission h2")) == ["Open country"]
  tab.click("Villages")
  expect tab.count(css(".postcard [aria-label='gold seal']")) == 10
}

test "a wish is ticked off only by its own word on its own plot" {
  tab = open_tab("/")
  expect tab.is_visible("The plan says BRIDGE.")
  post(tab)
  send(tab, "bridge", "D5")
  expect tab.texts(css(".plan")) == ["BRIDGE", "HOUSE"]
  expect built(tab, "F3") == "ridge" and built(tab, "D5") == "bridge"
  expect tab.count(css(".wish.met")) == 0 and tab.is_visible("2 letters sent · gold seal for 2")
  click_times(tab, "Wait", 3)
  tab.click(plot("F3"))
  expect tab.is_visible("That's the plan!")
  post(tab)
  expect tab.texts(css(".wish.met b")) == ["bridge"] and tab.texts(css(".plan")) == ["HOUSE"]
}

test "an extra letter earns the red seal, and playing again can improve on it" {
  set_time_limit(120s)
  tab = open_tab("/")
  post(tab)
  click_times(tab, "Wait", 3)
  solve(tab, "first_post")
  expect tab.is_visible("Built with 3 letters. It can be done with 2, for the gold seal.")
  tab.click("Play it again")
  tab.click("Clear it")
  expect built(tab, "F3") is none and tab.is_visible("0 letters sent · gold seal for 2")
  tab.click("Villages")
  expect tab.count(css("[aria-label='red seal']")) == 1
  tab.click("Close")
  solve(tab, "first_post")
  tab.click("Villages")
  expect tab.count(css("[aria-label='red seal']")) == 0
}

test "once another tab has finished the village, this one previews nothing" {
  set_time_limit(120s)
  (tab, other) = (open_tab("/"), open_tab("/"))
  other.click("Mute")
  expect tab.count(css(".forecast")) == 1
  solve(other, "first_post")
  expect tab.is_visible("All as planned!") and tab.count(css(".forecast")) == 0
}

test "leaving in the middle of a trip ends it, and the village is kept" {
  tab = open_tab("/")
  tab.click("Post it")
  open_village(tab, "2. Happy accidents")
  expect tab.count(css(".carrier")) == 0 and tab.texts(css(".writing")) == ["BEACON"]
  wait(10s)
  expect built(tab, "F3") == "lane" and promised(tab) == []
  open_village(tab, "1. First post")
  expect built(tab, "F3") == "ridge"
}

test "the open country is only cleared after a question" {
  tab = open_tab("/")
  open_village(tab, "Open country")
  send(tab, "lane", "B5")
  tab.click("Start over")
  tab.click("Cancel")
  expect built(tab, "B5") == "lane" and tab.is_visible("1 letter sent")
  tab.click("Start over")
  tab.click("Clear it")
  expect built(tab, "B5") is none
}

test "a commission is only cleared after a question, whichever button asks" {
  set_time_limit(120s)
  button = each("Start over", "Play it again")
  tab = open_tab("/")
  tab.click("Mute")
  solve(tab, "first_post")
  tab.click(button)
  tab.click("Cancel")
  expect built(tab, "F3") == "bridge" and tab.is_visible("All as planned!")
  tab.click(button)
  tab.click("Clear it")
  expect built(tab, "F3") is none and tab.is_visible("0 letters sent · gold seal for 2")
}

test "on a phone, a press that's too late for Skip doesn't clear the finished village" {
  set_time_limit(120s)
  tab = open_tab("/")
  tab.resize(430, each(740, 900))
  tab.click("Mute")
  click_times(tab, "Wait", 2)
  send(tab, "bridge", "F3")
  click_times(tab, "Wait", 3)
  tab.click("house")
  tab.click(plot("H2"))
  tab.click("Post it")
  tab.hover("Skip")
  expect becomes_true(10s, () => tab.is_visible("All as planned!"))
  tab.pointer_down()
  tab.pointer_up()
  expect built(tab, "F3") == "bridge" and built(tab, "H2") == "house"
}
