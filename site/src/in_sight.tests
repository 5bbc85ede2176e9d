// Tests that the game is in sight in any window from 360x550 up. sideways.tests has a phone on its
// side.
import json
import random
import test_tabs { BrowserTab, css }
import ./app
import ./design { Design, Sketch }
import ./grid { address }
import ./levels
import ./link
import ./testing/page_steps { open_village, plot, promised, save_key }
import ./testing/sample_links { link_in_two, link_titled }
import ./testing/samples { last_orders }
import ./testing/saved_steps { largest, longest_title, made, own }
import ./testing/viewports { Viewport, is_inside, open_viewport }
import ./village { Village }
import ./words { Word }

with test_tabs

// An upright phone, and a small laptop.
fn each_window() -> Viewport {
  (width, height) = each((390, 700), (1280, 720))
  open_viewport(width, height)
}

fn expect_all_in_sight(viewport: Viewport) {
  viewport.expect_game_in_sight()
  viewport.expect_on_screen(".commission, .board, .stamps, .envelope, .controls")
}

fn is_brief_showing(viewport: Viewport, selector: Str) -> Bool {
  is_inside(viewport.tab.bounding_box(css(selector)), viewport.tab.bounding_box(css(".commission")))
}

test "in village 10, nothing covers the envelope's answer" {
  set_time_limit(120s)
  viewport = each_window()
  open_village(viewport.tab, "10. The edge of the world")
  viewport.tab.click(plot("E2"))
  expect viewport.tab.is_visible("Will arrive as RIDE")
  expect_all_in_sight(viewport)
}

test "each village shows its whole brief with the game, and then its hint" {
  set_time_limit(300s)
  viewport = each_window()
  for level in levels.all {
    open_village(viewport.tab, levels.heading(level))
    if level.wishes.first() is some(wish) { viewport.tab.click(plot(address(wish.plot))) }
    expect is_brief_showing(viewport, ".commission h2") and is_brief_showing(viewport, ".tally")
    expect_all_in_sight(viewport)
    viewport.tab.click(css(".hint"))
    expect is_brief_showing(viewport, "#hint")
    expect_all_in_sight(viewport)
  }
}

test "a received village's whole brief is in sight" {
  set_time_limit(120s)
  viewport = each_window()
  viewport.tab.visit("/#{link_in_two}")
  expect is_brief_showing(viewport, ".commission h2") and is_brief_showing(viewport, ".tally")
  expect_all_in_sight(viewport)
}

test "a long title, 20 stamps and 8 blueprints leave the game in sight, in any weather" {
  set_time_limit(300s)
  title = each("W".repeat(40), longest_title)
  viewport = each_window()
  tab = viewport.tab
  receive_crowded(tab, title)
  expect tab.texts(css(".commission h2")) == [title]
    and is_brief_showing(viewport, ".commission > p")
  expect tab.count(css(".stamps button")) == 20 and tab.count(css(".wish")) == 8
  expect not tab.overflows_horizontally(css("html, .commission"))
  expect_all_in_sight(viewport)

  tab.click(css(".stamps button", text: "stable"))
  tab.click(css(".commission li:last-child .wish"))
  for _ in 0..9 {
    expect promised(tab).size == 1
    expect_all_in_sight(viewport)
    tab.click("Wait")
  }
}

test "the longest answer fits the envelope of a village with many stamps" {
  set_time_limit(120s)
  stocked = Sketch { ..last_orders(), stock: levels.named("open_country").stock }
  viewport = each_window()
  tab = viewport.tab
  tab.store(:local, save_key, json.encode(made("Last orders", stocked)))
  tab.click(css(".stamps button", text: "stable"))
  tab.click(plot("E4"))
  tab.click("Wait")
  expect tab.is_visible("The rain will take S at C4, B at D4, T at E4.")
  expect tab.is_visible("That's the plan!")
  expect_all_in_sight(viewport)
}

// Small phones, upright tablets, halves of a laptop's screen and short laptops.
const ordinary_windows: List<(Int, Int)> = [
  (540, 640), (500, 640), (559, 640), (560, 550), (360, 550), (375, 553),
  (683, 657), (768, 954), (800, 900), (820, 700), (821, 550), (1366, 625),
]

fn expect_in_sight_in(viewport: Viewport, windows: [(Int, Int)]) {
  for (width, height) in windows {
    viewport.tab.resize(width, height)
    expect_all_in_sight(Viewport { ..viewport, width, height })
  }
}

// Opens a link to a village with 20 stamps and 8 blueprints.
fn receive_crowded(tab: BrowserTab, title: Str) {
  crowded = Village { ..own(largest(8)), title }
  tab.visit("/#{link.code_for(crowded) else panic("it was finished")}")
}

test "ordinary windows show a new player's first answer" {
  set_time_limit(120s)
  viewport = open_viewport(1280, 720)
  expect viewport.tab.is_visible("Will arrive as RIDGE")
  expect_in_sight_in(viewport, ordinary_windows)
}

test "ordinary windows show village 10's answer" {
  set_time_limit(120s)
  viewport = open_viewport(1280, 720)
  open_village(viewport.tab, "10. The edge of the world")
  viewport.tab.click(plot("E2"))
  expect viewport.tab.is_visible("Will arrive as RIDE")
  expect_in_sight_in(viewport, ordinary_windows)
}

test "ordinary windows show the answer in a village with a long title, 20 stamps and 8 blueprints" {
  set_time_limit(120s)
  viewport = open_viewport(1280, 720)
  receive_crowded(viewport.tab, "W".repeat(40))
  viewport.tab.click(css(".commission li:last-child .wish"))
  expect promised(viewport.tab).size == 1
  expect_in_sight_in(viewport, ordinary_windows)
}

// "Last orders" with this many stamps, of which STABLE is the first.
fn with_stamps(count: Int) -> Sketch {
  others = Word.all.filter(word => word.is_stocked and word != :stable)
  Sketch { ..last_orders(), stock: [Word.stable] + others[..count - 1] }
}

// The smallest windows, each side of where the layout changes, and others that are drawn.
fn windows_to_try(seed: Int) -> List<(Int, Int)> {
  var rng = random.new(seed), windows = List<(Int, Int)>()
  for width in [360, 559, 560, 820, 821, 1920] {
    for height in [550, 639, 640, 820, 821, 881] { windows.push((width, height)) }
  }

  for _ in 0..20 { windows.push((360 + rng.below(700), 550 + rng.below(500))) }
  windows
}

type Scene = longest_answer | longest_refusal | crowded | own | hint | notices

test "any window from 360x550 shows the game in any village, with plots of 24 pixels or more" {
  set_time_limit(300s)
  (scene, stamps) = each(
    (Scene.longest_answer, 1),
    (Scene.longest_answer, 5),
    (Scene.longest_answer, 7),
    (Scene.longest_answer, 20),
    (Scene.longest_refusal, 4),
    (Scene.longest_refusal, 20),
    (Scene.crowded, 20),
    (Scene.own, 8),
    (Scene.hint, 7),
    (Scene.notices, 4),
  )
  viewport = open_viewport(1280, 720)
  tab = viewport.tab
  set_up(tab, scene, with_stamps(stamps))
  expect tab.count(css(".stamps button")) == stamps
  for (width, height) in windows_to_try(Int(scene) * 100 + stamps) {
    expect_in_sight_in(viewport, [(width, height)])
    first_plot = tab.bounding_box(plot("A1"))
    expect first_plot.width >= 24.0 and first_plot.height >= 24.0
    expect tab.bounding_box(css(".commission")).height >= 48.0
    expect tab.bounding_box(css(".page")).height <= F64(height)
    needed = tab.bounding_boxes(css(".envelope, .controls"))
    for notice in tab.bounding_boxes(css(".toasts, #notices")) {
      expect not needed.any(part => part.overlaps(notice))
    }
  }
}

fn set_up(tab: BrowserTab, scene: Scene, stocked: Design) {
  match scene {
    :crowded => receive_crowded(tab, longest_title)
    :own => tab.store(:local, save_key, json.encode(made("W".repeat(40), stocked)))
    :hint => {
      open_village(tab, "10. The edge of the world")
      tab.click(css(".hint"))
    }
    else => tab.visit("/#{link_titled("W".repeat(40), design: stocked)}")
  }

  tab.click(plot(if scene == :longest_refusal { "I1" } else { "E4" }))
  if scene == :longest_refusal { expect tab.has_text(css(".note"), "can't get there") }
  if scene == :longest_answer {
    tab.click("Wait")
    expect tab.is_visible("The rain will take S at C4, B at D4, T at E4.")
  }

  if scene == :notices {
    tab.visit("/#damaged")
    tab.store(:local, save_key, "unreadable")
    tab.set_storage_full(true)
    tab.click("Wait")
    expect tab.count(css(".toast")) == 2 and tab.has_text(css("#notices"), "couldn't be saved")
  }
}

test "five stamps leave room for a received village's brief on a laptop" {
  set_time_limit(120s)
  viewport = open_viewport(1366, 657)
  five = Sketch { ..last_orders(), stock: [:stable, :lane, :arcade, :plane, :bridge] }
  viewport.tab.visit("/#{link_titled("Last orders", design: five)}")
  expect viewport.tab.has_text(css(".commission > p"), "it can pay to wait")
  expect is_brief_showing(viewport, ".commission > p")
}

test "a laptop shows what the game is, and every stamp, however many stamps there are" {
  set_time_limit(300s)
  (title, width, height) = each(("Last orders", 1366, 657), ("W".repeat(40), 1280, 720))
  viewport = open_viewport(width, height)
  for count in 1..=20 {
    viewport.tab.visit("/#{link_titled(title, design: with_stamps(count))}")
    expect viewport.tab.count(css(".stamps button")) == count
    expect is_brief_showing(viewport, ".commission h2")
      and is_brief_showing(viewport, ".commission > p")
    expect_all_in_sight(viewport)

    // The first is the chosen one, which is tilted.
    stamps = viewport.tab.bounding_boxes(css(".stamps button"))
    desk = viewport.tab.bounding_box(css(".desk"))
    expect stamps[1..].all(stamp => is_inside(stamp, desk))
  }
}

test "each layout has its own height of envelope, and on a laptop a crowded village's is smaller" {
  set_time_limit(120s)
  is_crowded = each(false, true)
  tab = open_viewport(1280, 900).tab
  if is_crowded { open_village(tab, "Open country") }
  for (width, height, expected) in [
    (1280, 900, 216),
    (1280, 720, if is_crowded { 168 } else { 216 }),
    (1366, 625, 168),
    (800, 900, 176),
    (683, 657, 136),
    (390, 700, 136),
    (844, 390, 136),
  ] {
    tab.resize(width, height)
    expect (width, height, tab.bounding_box(css(".envelope")).height)
      == (width, height, F64(expected))
  }
}
