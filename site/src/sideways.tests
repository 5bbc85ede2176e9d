// Tests of a phone on its side.
import json
import test_tabs { BoundingBox, BrowserTab, becomes_true, css, open_blank_tab }
import ./app
import ./grid { address }
import ./levels
import ./testing/page_steps { click_times, open_village, plot, post, promised, save_key }
import ./testing/saved_steps { largest, longest_title }
import ./testing/solutions

with test_tabs

pub data Phone { tab: BrowserTab, width: Int, height: Int }

pub fn open_phone(width: Int, height: Int) -> Phone {
  tab = open_blank_tab()
  tab.add_touch_screen()
  tab.resize(width, height)
  tab.visit("/")
  tab.click("Mute")
  Phone { tab, width, height }
}

pub fn is_inside(inner: BoundingBox, outer: BoundingBox) -> Bool {
  inner.x >= outer.x
    and inner.y >= outer.y
    and inner.x + inner.width <= outer.x + outer.width
    and inner.y + inner.height <= outer.y + outer.height
}

// Each match is wholly on the screen, and clear of the others.
pub fn Phone.expect_on_screen(self, selector: Str) {
  screen = BoundingBox { x: 0.0, y: 0.0, width: F64(@width), height: F64(@height) }
  parts = @tab.bounding_boxes(css(selector))
  for part in parts {
    expect is_inside(part, screen) and parts.count(other => other.overlaps(part)) == 1
  }
}

pub fn Phone.expect_game_in_sight(self) {
  @expect_on_screen(".tools, .board, .envelope, .controls button")
  expect @tab.is_visible("Wait") and @tab.is_visible("Post it") and @tab.is_visible(css(".note"))
  envelope = @tab.bounding_box(css(".envelope"))
  expect @tab.bounding_boxes(css(".envelope p")).all(line => is_inside(line, envelope))
}

test "on its side, a phone shows the map and the envelope while Wait is pressed" {
  set_time_limit(120s)
  phone = open_phone(844, 390)
  tab = phone.tab
  phone.expect_game_in_sight()
  expect promised(tab) == ["RIDGE"] and tab.is_visible("To the builder at F3, 6 steps away")
  ridge = tab.bounding_box(css(".arrives strong"))
  click_times(tab, "Wait", 2)
  phone.expect_game_in_sight()
  bridge = tab.bounding_box(css(".arrives strong"))
  expect promised(tab) == ["BRIDGE"] and (bridge.x, bridge.y) == (ridge.x, ridge.y)
}

fn each_phone() -> Phone {
  (width, height) = each((844, 390), (667, 375))
  open_phone(width, height)
}

test "every village can be played through on a phone's side, with the game always in sight" {
  set_time_limit(300s)
  phone = each_phone()
  tab = phone.tab
  for level in levels.all[..10] {
    phone.expect_game_in_sight()

    // News of the last village's finds lies over the brief for a few seconds.
    expect becomes_true(20s, () => tab.count(css(".toast")) == 0)
    tab.click(css(".hint"))
    tab.click(css(".commission li:last-child .wish"))
    expect tab.is_visible(level.hint else panic("each of the ten has a hint"))
    phone.expect_game_in_sight()
    for move in solutions.moves(level.id) {
      for _ in 0..move.waits { tab.press("w") }
      tab.click(css(".stamps button", text: move.word.name))
      tab.click(plot(move.address))
      phone.expect_game_in_sight()
      post(tab)
    }

    phone.expect_on_screen(".board, .thanks")
    tab.click(css(".thanks .primary"))
  }
}

test "each stamp of the open country can be chosen on a phone's side, with the game in sight" {
  set_time_limit(300s)
  phone = each_phone()
  tab = phone.tab
  open_village(tab, "Open country")
  stock = levels.named("open_country").stock
  expect stock.size == 20
  for word in stock {
    tab.click(css(".stamps button", text: word.name))
    phone.expect_game_in_sight()
    tab.click(plot("F1"))
    expect tab.texts(css(".stamps [aria-pressed=true]")) == [word.name] and promised(tab).size == 1
    phone.expect_game_in_sight()
  }
}

test "each reason for a refusal is in sight on a phone's side" {
  set_time_limit(120s)
  phone = each_phone()
  phone.tab.click("house")
  for (spot, why) in [("F3", "That's water."), ("D2", "is listed"), ("H2", "can't get there")] {
    phone.tab.click(plot(spot))
    expect phone.tab.has_text(css(".note"), why)
    phone.expect_game_in_sight()
  }
}

test "on a phone's side, notices and news cover none of the game" {
  set_time_limit(120s)
  phone = each_phone()
  tab = phone.tab
  tab.store(:local, save_key, "unreadable")
  post(tab)
  tab.set_storage_full(true)
  tab.click("Wait")
  expect tab.count(css(".toast")) == 2 and tab.has_text(css("#notices"), "couldn't be saved")
  for notices in [".toasts", "#notices"] {
    phone.expect_on_screen("{notices}, .tools, .board, .stamps, .envelope, .controls")
  }
}

test "the largest village's link fits 2,000 characters, and it's played with the game in sight" {
  set_time_limit(300s)
  finished = largest(30)
  maker = page_steps.open_with_save(json.encode(finished), browser: "maker")
  sent = page_steps.copy_link(maker) else panic("it has a link")
  expect (maker.copied() else "").size <= 2000

  phone = open_phone(667, 375)
  tab = phone.tab
  tab.visit(sent)
  expect tab.texts(css(".commission h2")) == [longest_title]
    and tab.count(css(".stamps button")) == 20
  expect tab.count(css(".wish")) == 8 and not tab.overflows_horizontally(css("html, .commission"))
  for letter in finished.journal(finished.level()).letters {
    for _ in 0..letter.waits % 9 { tab.press("w") }
    tab.click(css(".stamps button", text: letter.word.name))
    tab.click(plot(address(letter.plot)))
    phone.expect_game_in_sight()
    post(tab)
  }

  phone.expect_on_screen(".board, .thanks")
  expect tab.is_visible("Built with 30 letters, which earns the gold seal.")
}
