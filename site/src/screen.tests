// Tests of what the map draws, and of the page as a whole.
import test_tabs { BoundingBox, BrowserTab, css, open_tab, wait }
import ./grid { address }
import ./testing/page_steps { built, click_times, open_village, plot, post, promised, send }

with test_tabs

// Where each copy of a shower is drawn, in plots from the west edge.
fn cloud_columns(tab: BrowserTab, wind: Str) -> List<Int> {
  var found = List<Int>()
  for column in -18..=18 {
    if tab.count(css(".shower.from-{wind}[style*='translate: {column * 100}px']")) > 0 {
      found.push(column)
    }
  }

  found
}

test "showers are drawn where they are, drifting the way that their arrows point" {
  set_time_limit(120s)
  tab = open_tab("/")
  open_village(tab, "5. A wet wedding")
  expect cloud_columns(tab, "west") == [-5, 4, 13] and cloud_columns(tab, "east") == [-8, 1, 10]
  click_times(tab, "Wait", 2)
  expect cloud_columns(tab, "west") == [-3, 6, 15] and cloud_columns(tab, "east") == [-1, 8, 17]

  // D5 is one step from the post office, and the showers take that step with the carrier.
  tab.click(plot("D5"))
  tab.click("Post it")
  wait(500ms)
  expect tab.is_visible("Skip") and cloud_columns(tab, "west") == [-2, 7, 16]
  tab.click("Skip")
  expect cloud_columns(tab, "west") == [-2, 7, 16] and cloud_columns(tab, "east") == [-2, 7, 16]
}

// The plots whose buttons have their middles under the target, as in "A4 B4".
fn plots_under(tab: BrowserTab, target: Str) -> Text {
  boxes = tab.bounding_boxes(css(target))
  var found = List<Text>()
  for index, button in tab.bounding_boxes(css(".plots button")) {
    (x, y) = (button.x + button.width / 2.0, button.y + button.height / 2.0)
    middle = BoundingBox { x, y, width: 1.0, height: 1.0 }
    if boxes.any(box => box.overlaps(middle)) { found.push(address(index)) }
  }

  found.join(" ")
}

test "the rain, the preview, the plans and the tiles are drawn on their own plots" {
  set_time_limit(120s)
  tab = open_tab("/")
  tab.click("Mute")
  expect plots_under(tab, ".shade") == "H2 I2 A4 B4 I4"
  expect plots_under(tab, ".forecast .paper") == "F3" and plots_under(tab, ".drop") == "C4"
  expect plots_under(tab, ".plan .sheet") == "H2"
  post(tab)
  expect plots_under(tab, ".tile[data-word=ridge] .sprouts") == "F3"
  open_village(tab, "5. A wet wedding")
  expect plots_under(tab, ".from-west .shade") == "E3 F3"
  expect plots_under(tab, ".from-east .shade") == "B4 C4"
}

test "the dotted route is drawn over the clouds between B3 and B2" {
  tab = open_tab("/")
  open_village(tab, "10. The edge of the world")
  tab.click(plot("E2"))
  on_top = css("g:has(.cloud) ~ .trail-over-clouds[clip-path='url(#cloud-strips)']")
  expect tab.attribute(on_top, "points")
    == "150,450 150,350 150,250 150,150 250,150 350,150 450,150"

  // Row 3's clouds reach from 178 down to 218.
  expect tab.count(css("#cloud-strips rect[y='174'][height='46'][width='900']")) == 1
}

// A tile's attributes could name one word while its picture shows another, so this goes by the
// outline of the ridge's peaks.
test "the picture that's previewed is the one that's built, and is on the village's postcard" {
  peaks = "path[d^='M-48 28 l22 -48']"
  tab = open_tab("/")
  tab.click("Mute")
  expect tab.count(css(".forecast {peaks}")) == 1 and tab.count(css(".envelope {peaks}")) == 1
  expect tab.count(css(".tile {peaks}")) == 0
  post(tab)
  expect tab.count(css(".tile[data-plot=F3] {peaks}")) == 1
  tab.click("Villages")
  expect tab.count(css(".postcard[aria-current=true] .tile[data-plot=F3] {peaks}")) == 1
}

test "an arcade keeps the mail dry under endless rain" {
  tab = open_tab("/")
  open_village(tab, "3. Under cover")
  tab.click("maize")
  tab.click(plot("H2"))
  expect promised(tab) == ["MAZE"] and tab.is_visible("The rain will take I at E3.")
  send(tab, "arcade", "E3")
  expect built(tab, "E3") == "arcade"
  tab.click("maize")
  tab.click(plot("H2"))
  expect promised(tab) == ["MAIZE"] and tab.count(css(".drop")) == 0
}

test "the empty plots in reach are marked, and water only for a word that suits it" {
  tab = open_tab("/")
  open_village(tab, "10. The edge of the world")
  expect tab.count(css("#plot-E5.pegged")) == 1 and tab.count(css("#plot-F5.pegged")) == 0
  tab.click("hedge")
  expect tab.count(css("#plot-E5.pegged")) == 0 and tab.count(css("#plot-C4.pegged")) == 1
}

test "a save that can't be read starts a new game" {
  tab = open_tab("/")
  tab.store(:local, "rain-on-the-plans", `{"journals": 7`)
  tab.reload()
  expect promised(tab) == ["RIDGE"]
}

test "a saved letter that breaks the rules builds nothing" {
  tab = open_tab("/")
  letter = `{"word": "house", "plot": 16, "waits": 0}`
  tab.store(
    :local,
    "rain-on-the-plans",
    `{"journals": {"first_post": {"letters": [` + letter + "]}}}",
  )
  tab.reload()
  expect built(tab, "H2") is none and not tab.is_disabled("Undo")
}

test "the page fits a small phone, with the longest note on the envelope" {
  set_time_limit(120s)
  tab = open_tab("/")
  tab.resize(340, 640)
  open_village(tab, "Open country")
  tab.click("stable")
  tab.click(plot("F1"))
  click_times(tab, "Wait", 5)
  expect tab.is_visible("The rain will take S at C2, B at D2, T at E2.")
  expect not tab.overflows_horizontally(css("html"))
  (note, envelope) = (tab.bounding_box(css(".note")), tab.bounding_box(css(".envelope")))
  expect note.y + note.height < envelope.y + envelope.height
}

test "random clicking breaks nothing" {
  set_time_limit(120s)
  tab = open_tab("/")
  tab.run_random_steps(120)
  wait(10s)
}
