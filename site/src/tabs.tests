// Tests of a tab that has missed another tab's move, as one that's frozen in the background does.
import test_tabs { BrowserTab, css, open_tab }
import ./app
import ./page_steps { built, click_times, post, promised, save_key, send }

with test_tabs

// Gives `tab` the save that was made in `other`, without telling it.
fn miss_moves(tab: BrowserTab, other: BrowserTab) {
  tab.store(:local, save_key, other.stored(:local, save_key), is_heard: false)
}

test "a tab that missed a move sends nothing, and shows the new preview instead" {
  set_time_limit(120s)
  (tab, other) = (open_tab("/"), open_tab("/", browser: "other"))
  tab.click("Mute")
  click_times(other, "Wait", 2)
  miss_moves(tab, other)
  expect promised(tab) == ["RIDGE"]
  tab.click("Post it")
  expect not tab.is_visible("Skip") and built(tab, "F3") is none
  expect tab.stored(:local, save_key) == other.stored(:local, save_key)
  expect promised(tab) == ["BRIDGE"]
  post(tab)
  expect built(tab, "F3") == "bridge"
}

test "a tab that missed a letter doesn't undo it unseen" {
  set_time_limit(120s)
  (tab, other) = (open_tab("/"), open_tab("/", browser: "other"))
  for player in [tab, other] {
    player.click("Mute")
    post(player)
  }

  send(other, "house", "D4")
  miss_moves(tab, other)
  expect built(tab, "D4") is none
  tab.click("Undo")
  expect tab.stored(:local, save_key) == other.stored(:local, save_key)
  expect built(tab, "D4") == "house" and built(tab, "F3") == "ridge" and promised(tab) == []
  tab.click("Undo")
  expect built(tab, "D4") is none and built(tab, "F3") == "ridge" and promised(tab) == ["HOUSE"]
}
