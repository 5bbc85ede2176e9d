// Tests of a phone on its side.
import test_tabs { BoundingBox, BrowserTab, css, open_blank_tab }
import ./app
import ./page_steps { click_times, promised }

with test_tabs

data Phone { tab: BrowserTab, width: Int, height: Int }

fn open_phone(width: Int, height: Int) -> Phone {
  tab = open_blank_tab()
  tab.add_touch_screen()
  tab.resize(width, height)
  tab.visit("/")
  tab.click("Mute")
  Phone { tab, width, height }
}

fn is_inside(inner: BoundingBox, outer: BoundingBox) -> Bool {
  inner.x >= outer.x
    and inner.y >= outer.y
    and inner.x + inner.width <= outer.x + outer.width
    and inner.y + inner.height <= outer.y + outer.height
}

// The whole map, the envelope's answer and the buttons are on the screen, and clear of each other.
fn Phone.expect_game_in_sight(self) {
  screen = BoundingBox { x: 0.0, y: 0.0, width: F64(@width), height: F64(@height) }
  parts = @tab.bounding_boxes(css(".board, .envelope, .controls button"))
  expect parts.size == 5
  for part in parts {
    expect is_inside(part, screen) and parts.count(other => other.overlaps(part)) == 1
  }

  envelope = parts[1]
  expect @tab.bounding_boxes(css(".envelope p")).all(line => is_inside(line, envelope))
}

test "on its side, a phone shows the map and the envelope while Wait is pressed" {
  set_time_limit(120s)
  phone = open_phone(844, 390)
  tab = phone.tab
  phone.expect_game_in_sight()
  expect promised(tab) == ["RIDGE"] and tab.is_visible("To the builder at F3, 6 steps away")
  ridge = tab.bounding_box(css(".arrives strong"))
  click_times(tab, "Wait", 2)
  phone.expect_game_in_sight()
  bridge = tab.bounding_box(css(".arrives strong"))
  expect promised(tab) == ["BRIDGE"] and (bridge.x, bridge.y) == (ridge.x, ridge.y)
}
