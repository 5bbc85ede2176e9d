// Tests of a phone on its side.
import json
import test_tabs { becomes_true, css }
import ./app
import ./grid { address }
import ./levels
import ./testing/page_steps { click_times, open_village, plot, post, promised, save_key }
import ./testing/saved_steps { largest, longest_title }
import ./testing/solutions
import ./testing/viewports { Viewport, open_viewport }

with test_tabs

test "on its side, a phone shows the map and the envelope while Wait is pressed" {
  set_time_limit(120s)
  phone = open_viewport(844, 390)
  tab = phone.tab
  phone.expect_game_in_sight()
  expect promised(tab) == ["RIDGE"] and tab.is_visible("To the builder at F3, 6 steps away")
  ridge = tab.bounding_box(css(".arrives strong"))
  click_times(tab, "Wait", 2)
  phone.expect_game_in_sight()
  bridge = tab.bounding_box(css(".arrives strong"))
  expect promised(tab) == ["BRIDGE"] and (bridge.x, bridge.y) == (ridge.x, ridge.y)
}

fn each_phone() -> Viewport {
  (width, height) = each((844, 390), (667, 375))
  open_viewport(width, height)
}

test "every village can be played through on a phone's side, with the game always in sight" {
  set_time_limit(300s)
  phone = each_phone()
  tab = phone.tab
  for level in levels.all[..10] {
    phone.expect_game_in_sight()

    // News of the last village's finds lies over the brief for a few seconds.
    expect becomes_true(20s, () => tab.count(css(".toast")) == 0)
    tab.click(css(".hint"))
    tab.click(css(".commission li:last-child .wish"))
    expect tab.is_visible(level.hint else panic("each of the ten has a hint"))
    phone.expect_game_in_sight()
    for move in solutions.moves(level.id) {
      for _ in 0..move.waits { tab.press("w") }
      tab.click(css(".stamps button", text: move.word.name))
      tab.click(plot(move.address))
      phone.expect_game_in_sight()
      post(tab)
    }

    phone.expect_on_screen(".board, .thanks")
    tab.click(css(".thanks .primary"))
  }
}

test "each stamp of the open country can be chosen on a phone's side, with the game in sight" {
  set_time_limit(300s)
  phone = each_phone()
  tab = phone.tab
  open_village(tab, "Open country")
  stock = levels.named("open_country").stock
  expect stock.size == 20
  for word in stock {
    tab.click(css(".stamps button", text: word.name))
    phone.expect_game_in_sight()
    tab.click(plot("F1"))
    expect tab.texts(css(".stamps [aria-pressed=true]")) == [word.name] and promised(tab).size == 1
    phone.expect_game_in_sight()
  }
}

test "each reason for a refusal is in sight on a phone's side" {
  set_time_limit(120s)
  phone = each_phone()
  phone.tab.click("house")
  for (spot, why) in [("F3", "That's water."), ("D2", "is listed"), ("H2", "can't get there")] {
    phone.tab.click(plot(spot))
    expect phone.tab.has_text(css(".note"), why)
    phone.expect_game_in_sight()
  }
}

test "on a phone's side, notices and news cover none of the game" {
  set_time_limit(120s)
  phone = each_phone()
  tab = phone.tab
  tab.store(:local, save_key, "unreadable")
  post(tab)
  tab.set_storage_full(true)
  tab.click("Wait")
  expect tab.count(css(".toast")) == 2 and tab.has_text(css("#notices"), "couldn't be saved")
  for notices in [".toasts", "#notices"] {
    phone.expect_on_screen("{notices}, .tools, .board, .stamps, .envelope, .controls")
  }
}

test "the largest village's link fits 2,000 characters, and it's played with the game in sight" {
  set_time_limit(300s)
  finished = largest(30)
  maker = page_steps.open_with_save(json.encode(finished), browser: "maker")
  sent = page_steps.copy_link(maker) else panic("it has a link")
  expect (maker.copied() else "").size <= 2000

  phone = open_viewport(667, 375)
  tab = phone.tab
  tab.visit(sent)
  expect tab.texts(css(".commission h2")) == [longest_title]
    and tab.count(css(".stamps button")) == 20
  expect tab.count(css(".wish")) == 8 and not tab.overflows_horizontally(css("html, .commission"))
  for letter in finished.journal(finished.level()).letters {
    for _ in 0..letter.waits % 9 { tab.press("w") }
    tab.click(css(".stamps button", text: letter.word.name))
    tab.click(plot(address(letter.plot)))
    phone.expect_game_in_sight()
    post(tab)
  }

  phone.expect_on_screen(".board, .thanks")
  expect tab.is_visible("Built with 30 letters, which earns the gold seal.")
}
