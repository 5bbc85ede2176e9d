// What the tests of layout ask about a window.
import test_tabs { BoundingBox, BrowserTab, css, open_blank_tab }

// A tab in a window of a known size, from a phone's to a desktop's.
pub data Viewport { tab: BrowserTab, width: Int, height: Int }

// Opens a new game, with a touch screen and the sound off.
pub fn open_viewport(width: Int, height: Int) -> Viewport {
  tab = open_blank_tab()
  tab.add_touch_screen()
  tab.resize(width, height)
  tab.visit("/")
  tab.click("Mute")
  Viewport { tab, width, height }
}

pub fn is_inside(inner: BoundingBox, outer: BoundingBox) -> Bool {
  inner.x >= outer.x
    and inner.y >= outer.y
    and inner.x + inner.width <= outer.x + outer.width
    and inner.y + inner.height <= outer.y + outer.height
}

// Each match is wholly on the screen, and clear of the others.
pub fn Viewport.expect_on_screen(self, selector: Str) {
  screen = BoundingBox { x: 0.0, y: 0.0, width: F64(@width), height: F64(@height) }
  parts = @tab.bounding_boxes(css(selector))
  for part in parts {
    expect is_inside(part, screen) and parts.count(other => other.overlaps(part)) == 1
  }
}

pub fn Viewport.expect_game_in_sight(self) {
  @expect_on_screen(".tools, .board, .envelope, .controls button")
  expect @tab.is_visible("Wait") and @tab.is_visible("Post it") and @tab.is_visible(css(".note"))
  envelope = @tab.bounding_box(css(".envelope"))
  expect @tab.bounding_boxes(css(".envelope p")).all(line => is_inside(line, envelope))
}
