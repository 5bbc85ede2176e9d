// Steps and questions that the page's tests share.
import test_tabs { BrowserTab, css, role }

pub const save_key = "rain-on-the-plans"

pub fn plot(address: Str) -> Text { css("#plot-{address}") }

pub fn click_times(tab: BrowserTab, label: Str, times: Int) {
  for _ in 0..times { tab.click(label) }
}

// The word that the envelope says will arrive.
pub fn promised(tab: BrowserTab) -> List<Text> { tab.texts(css(".arrives strong")) }

// The word whose picture stands on a plot.
pub fn built(tab: BrowserTab, address: Str) -> Text? {
  tile = css(".tile[data-plot={address}]")
  if tab.count(tile) == 0 { none } else { tab.attribute(tile, "data-word") }
}

pub fn post(tab: BrowserTab) {
  tab.click("Post it")
  tab.click("Skip")
}

pub fn send(tab: BrowserTab, word: Str, address: Str) {
  tab.click(css(".stamps button", text: word))
  tab.click(plot(address))
  post(tab)
}

pub fn open_village(tab: BrowserTab, heading: Str) {
  tab.click("Villages")
  tab.click(css(".postcard", showing: heading))
}

pub fn make_village(tab: BrowserTab) {
  tab.click("Villages")
  tab.click("Make a village")
}

// Picks a brush or a blueprint's word in the workshop, and presses a plot with it.
pub fn put(tab: BrowserTab, choice: Str, address: Str) {
  tab.click(role(:radio, choice))
  tab.click(plot(address))
}

// The reason that the workshop is giving for a refusal, or "".
pub fn refusal(tab: BrowserTab) -> Text { tab.texts(css(".refusal")).join("") }
