// Tests that the game is in sight on an upright phone, and on a small laptop.
import json
import test_tabs { BrowserTab, css }
import ./app
import ./design { Sketch }
import ./grid { address }
import ./levels
import ./link
import ./page_steps { open_village, plot, promised, save_key }
import ./samples { last_orders, link_b }
import ./saved_steps { largest, longest_title, made }
import ./sideways { Phone, is_inside, open_phone }
import ./village { Village }

with test_tabs

fn each_window() -> Phone {
  (width, height) = each((390, 700), (1280, 720))
  open_phone(width, height)
}

fn expect_all_in_sight(phone: Phone) {
  phone.expect_game_in_sight()
  phone.expect_on_screen(".commission, .board, .stamps, .envelope, .controls")
}

fn is_brief_showing(phone: Phone, selector: Str) -> Bool {
  is_inside(phone.tab.bounding_box(css(selector)), phone.tab.bounding_box(css(".commission")))
}

test "in village 10, nothing covers the envelope's answer" {
  set_time_limit(120s)
  phone = each_window()
  open_village(phone.tab, "10. The edge of the world")
  phone.tab.click(plot("E2"))
  expect phone.tab.is_visible("Will arrive as RIDE")
  expect_all_in_sight(phone)
}

test "each village shows its whole brief with the game, and then its hint" {
  set_time_limit(300s)
  phone = each_window()
  for level in levels.all {
    open_village(phone.tab, levels.heading(level))
    if level.wishes.first() is some(wish) { phone.tab.click(plot(address(wish.plot))) }
    expect is_brief_showing(phone, ".commission h2") and is_brief_showing(phone, ".tally")
    expect_all_in_sight(phone)
    phone.tab.click(css(".hint"))
    expect is_brief_showing(phone, "#hint")
    expect_all_in_sight(phone)
  }
}

test "a received village's whole brief is in sight" {
  set_time_limit(120s)
  phone = each_window()
  phone.tab.visit("/#{link_b}")
  expect is_brief_showing(phone, ".commission h2") and is_brief_showing(phone, ".tally")
  expect_all_in_sight(phone)
}

test "a long title, 20 stamps and 8 blueprints leave the game in sight, in any weather" {
  set_time_limit(300s)
  title = each("W".repeat(40), longest_title)
  phone = each_window()
  tab = phone.tab
  receive_crowded(tab, title)
  expect tab.texts(css(".commission h2")) == [title] and is_brief_showing(phone, ".commission > p")
  expect tab.count(css(".stamps button")) == 20 and tab.count(css(".wish")) == 8
  expect not tab.overflows_horizontally(css("html, .commission"))
  expect_all_in_sight(phone)

  tab.click(css(".stamps button", text: "stable"))
  tab.click(css(".commission li:last-child .wish"))
  for _ in 0..9 {
    expect promised(tab).size == 1
    expect_all_in_sight(phone)
    tab.click("Wait")
  }
}

test "the longest answer fits the envelope of a village with many stamps" {
  set_time_limit(120s)
  stocked = Sketch { ..last_orders(), stock: levels.named("open_country").stock }
  phone = each_window()
  tab = phone.tab
  tab.store(:local, save_key, json.encode(made("Last orders", stocked)))
  tab.click(css(".stamps button", text: "stable"))
  tab.click(plot("E4"))
  tab.click("Wait")
  expect tab.is_visible("The rain will take S at C4, B at D4, T at E4.")
  expect tab.is_visible("That's the plan!")
  expect_all_in_sight(phone)
}

const ticket_windows: List<(Int, Int)> = [
  (540, 640), (500, 640), (559, 640), (560, 550), (360, 550), (375, 553),
  (683, 657), (768, 954), (800, 900), (820, 700), (821, 550), (1366, 625),
]

fn expect_in_sight_in(phone: Phone, windows: [(Int, Int)]) {
  for (width, height) in windows {
    phone.tab.resize(width, height)
    expect_all_in_sight(Phone { ..phone, width, height })
  }
}

// Opens a link to a village with 20 stamps and 8 blueprints.
fn receive_crowded(tab: BrowserTab, title: Str) {
  crowded = Village { ..(largest(8).own_village() else panic("it was made")), title }
  tab.visit("/#{link.code_for(crowded) else panic("it was finished")}")
}

test "ordinary windows show a new player's first answer" {
  set_time_limit(120s)
  phone = open_phone(1280, 720)
  expect phone.tab.is_visible("Will arrive as RIDGE")
  expect_in_sight_in(phone, ticket_windows)
}

test "ordinary windows show village 10's answer" {
  set_time_limit(120s)
  phone = open_phone(1280, 720)
  open_village(phone.tab, "10. The edge of the world")
  phone.tab.click(plot("E2"))
  expect phone.tab.is_visible("Will arrive as RIDE")
  expect_in_sight_in(phone, ticket_windows)
}

test "ordinary windows show the answer in a village with a long title, 20 stamps and 8 blueprints" {
  set_time_limit(120s)
  phone = open_phone(1280, 720)
  receive_crowded(phone.tab, "W".repeat(40))
  phone.tab.click(css(".commission li:last-child .wish"))
  expect promised(phone.tab).size == 1
  expect_in_sight_in(phone, ticket_windows)
}
