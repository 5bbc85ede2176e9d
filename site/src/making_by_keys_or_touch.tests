// Tests of making a village with only a keyboard, or only a finger.
import test_tabs { BrowserTab, css, open_blank_tab, role }
import ./app
import ./testing/page_steps { open_with_save, plot, press_each, refusal, save_key, saved }
import ./testing/samples { last_orders, shower }

with test_tabs

// Presses Tab until the target has the focus.
fn tab_to(tab: BrowserTab, target: Str, key: Str = "tab") {
  for _ in 0..40 {
    if tab.is_focused(target) { return }
    tab.press(key)
  }

  expect tab.is_focused(target)
}

fn back_to(tab: BrowserTab, target: Str) { tab_to(tab, target, key: "shift+tab") }

const on_map = css(".plots [tabindex='0']")
const open_tray = css("[role=tab][aria-selected=true]")

test "a village can be made, edited and deleted by keyboard alone" {
  set_time_limit(120s)
  tab = open_with_save(`{"accidents": ["ale", "table"]}`)

  // Asking about layout moves the test to Chromium, for its own radio buttons and selects.
  _ = tab.bounding_box(css("main"))
  back_to(tab, "Villages")
  tab.press("enter")
  tab_to(tab, "Make a village")
  tab.press("enter")
  expect tab.is_focused(css(".heading h2"))
  tab_to(tab, "Title")
  press_each(tab, "p u w")

  // The brush starts as a lane, and the arrows paint nothing by themselves.
  tab_to(tab, on_map)
  press_each(tab, "right enter right space up up")
  tab_to(tab, role(:radio, "lane"))
  tab.press("right")
  back_to(tab, on_map)
  tab.press("enter")
  expect tab.is_focused("D2, arcade")
  tab_to(tab, role(:radio, "arcade"))
  press_each(tab, "left left left")
  back_to(tab, on_map)
  press_each(tab, "enter down down left left left")

  tab_to(tab, open_tray)
  tab.press("right")
  back_to(tab, on_map)
  tab.press("enter")
  tab_to(tab, "Length of row 4's shower")
  press_each(tab, "down down")
  expect saved(tab).own_village()?.design.showers == [shower("A4", 3, :west)]
  press_each(tab, "up up")

  back_to(tab, open_tray)
  tab.press("right")
  tab_to(tab, "stable")
  tab.press("space")

  // The words are in the order of the alphabet, and wrap round from ALE to WHEEL and TABLE.
  back_to(tab, open_tray)
  tab.press("right")
  tab_to(tab, role(:radio, "house"))
  press_each(tab, "left ".repeat(10))
  back_to(tab, on_map)
  press_each(tab, "right right right right enter")
  tab_to(tab, role(:radio, "ale"))
  press_each(tab, "left left")
  back_to(tab, on_map)
  press_each(tab, "left left up enter")
  expect saved(tab).own_village()?.design == last_orders()

  back_to(tab, "Play")
  press_each(tab, "enter w")
  expect tab.texts(css(".commission h2")) == ["puw"]
  tab_to(tab, on_map)
  press_each(tab, "right right right p p")
  tab_to(tab, "Edit")
  tab.press("enter")
  tab_to(tab, on_map)
  press_each(tab, "right enter")
  tab_to(tab, "Change it")
  tab.press("enter")
  expect tab.is_focused("C4, grass")

  back_to(tab, "Villages")
  tab.press("enter")
  tab_to(tab, "Delete puw")
  tab.press("enter")
  tab_to(tab, "Delete it")
  tab.press("enter")
  expect saved(tab).kept.size == 0
}

test "a village can be made by touch on a phone, with the map and any refusal in sight" {
  set_time_limit(120s)
  tab = open_blank_tab()
  tab.add_touch_screen()
  (width, height) = each((390, 700), (667, 375))
  tab.resize(width, height)
  tab.store(:local, save_key, `{"accidents": ["ale", "table"]}`)
  tab.visit("/")
  tab.tap("Villages")
  tab.tap("Make a village")
  tab.type("Title", "Last orders")
  taps = [
    role(:radio, "post office"), plot("A1"), plot("B4"),
    role(:radio, "lane"), plot("C4"), plot("D4"),
    role(:tab, "Showers"), plot("A4"),
    role(:tab, "Stock"), "stable",
    role(:tab, "Blueprints"), role(:radio, "ale"), plot("E4"), role(:radio, "table"), plot("C3"),
    plot("B4"),
  ]
  for target in taps {
    tab.tap(target)
    expect not tab.overflows_horizontally(css("html"))
    expect tab.bounding_boxes(css(".heading, .board, [role=tablist], .tray"))
      .all(box => box.y >= 0.0 and box.y + box.height <= F64(height))
  }

  expect refusal(tab) == "A blueprint can't share a plot with the post office."
  expect saved(tab).own_village()?.design == last_orders()
  expect tab.bounding_boxes(css(".plots button, .choice, .heading button"))
    .all(box => box.width >= 40.0 and box.height >= 40.0)
  tab.tap("Play")
  expect tab.is_visible("Post it")
}
