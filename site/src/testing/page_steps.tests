// Steps and questions that the page's tests share.
import json
import test_tabs { BrowserTab, css, open_blank_tab, role }
import ../progress { Progress }
import ./samples { last_orders }
import ./saved_steps { finish_in_two, made }

pub const save_key = "rain-on-the-plans"

pub fn plot(address: Str) -> Text { css("#plot-{address}") }

pub fn click_times(tab: BrowserTab, label: Str, times: Int) {
  for _ in 0..times { tab.click(label) }
}

pub fn press_each(tab: BrowserTab, keys: Str) {
  for key in keys.words() { tab.press(key) }
}

// The word that the envelope says will arrive.
pub fn promised(tab: BrowserTab) -> List<Text> { tab.texts(css(".arrives strong")) }

// The word whose picture stands on a plot.
pub fn built(tab: BrowserTab, address: Str) -> Text? {
  tile = css(".tile[data-plot={address}]")
  if tab.count(tile) == 0 { none } else { tab.attribute(tile, "data-word") }
}

pub fn post(tab: BrowserTab) {
  tab.click("Post it")
  tab.click("Skip")
}

pub fn send(tab: BrowserTab, word: Str, address: Str) {
  tab.click(css(".stamps button", text: word))
  tab.click(plot(address))
  post(tab)
}

pub fn open_village(tab: BrowserTab, heading: Str) {
  tab.click("Villages")
  tab.click(css(".postcard", showing: heading))
}

pub fn play_again(tab: BrowserTab) {
  tab.click("Play it again")
  tab.click("Clear it")
}

pub fn make_village(tab: BrowserTab) {
  tab.click("Villages")
  tab.click("Make a village")
}

// Picks a brush or a blueprint's word in the workshop, and presses a plot with it.
pub fn put(tab: BrowserTab, choice: Str, address: Str) {
  tab.click(role(:radio, choice))
  tab.click(plot(address))
}

// The reason that the workshop is giving for a refusal, or "".
pub fn refusal(tab: BrowserTab) -> Text { tab.texts(css(".refusal")).join("") }

// Opens the page on a save, or on none, with the sound off.
pub fn open_with_save(save: Str?, browser: Str = "tab") -> BrowserTab {
  tab = open_blank_tab(browser: browser)
  tab.store(:local, save_key, save)
  tab.visit("/")
  tab.click("Mute")
  tab
}

pub fn saved(tab: BrowserTab) -> Progress {
  json.decode<Progress>(tab.stored(:local, save_key) else "")
}

// Gives `tab` the save that was made in `other`, without telling it.
pub fn miss_moves(tab: BrowserTab, other: BrowserTab) {
  tab.store(:local, save_key, other.stored(:local, save_key), is_heard: false)
}

pub fn open_tray(tab: BrowserTab, name: Str) { tab.click(role(:tab, name)) }

// "Last orders", made from grass by a maker who has ALE and TABLE in the album.
pub fn make_last_orders() -> BrowserTab {
  tab = open_with_save(`{"accidents": ["ale", "table"]}`)
  make_village(tab)
  tab.type("Title", "Last orders")
  put(tab, "lane", "C4")
  put(tab, "lane", "D4")
  open_tray(tab, "Showers")
  tab.click(plot("A4"))
  open_tray(tab, "Stock")
  tab.click("stable")
  open_tray(tab, "Blueprints")
  put(tab, "ale", "E4")
  put(tab, "table", "C3")
  tab
}

// "Two ways", made from grass, and still in the workshop.
pub fn make_two_ways() -> BrowserTab {
  tab = open_with_save(`{}`)
  make_village(tab)
  tab.type("Title", "Two ways")
  open_tray(tab, "Stock")
  tab.click("lane")
  tab.click("house")
  open_tray(tab, "Blueprints")
  put(tab, "house", "C3")
  tab
}

// "Last orders", made and not yet played.
pub fn open_unplayed() -> BrowserTab {
  open_with_save(json.encode(made("Last orders", last_orders())))
}

// "Last orders" as it is when it gives `link_in_two`.
pub fn open_finished_in_two() -> BrowserTab {
  var progress = made("Last orders", last_orders())
  finish_in_two(edit progress)
  open_with_save(json.encode(progress))
}

// Finishes "Last orders" with one letter more than it needs.
pub fn play_in_three(tab: BrowserTab) {
  wait_and_post(tab, 0, "E4")
  wait_and_post(tab, 7, "E4")
  wait_and_post(tab, 6, "C3")
}

// A line for each made or received village, as its postcard has it. This leaves Villages open.
pub fn kept_postcards(tab: BrowserTab) -> List<Text> {
  tab.click("Villages")
  var lines = tab.texts(css(".kept .postcard > span"))
  for index, standing in tab.texts(css(".kept .postcard small")) {
    lines[index].add(": {standing}")
  }

  lines
}

// Waits, and then posts the chosen word to a plot.
pub fn wait_and_post(tab: BrowserTab, waits: Int, address: Str) {
  click_times(tab, "Wait", waits)
  tab.click(plot(address))
  post(tab)
}

// Presses Copy link, and returns the link without its site, as `visit` takes it.
pub fn copy_link(tab: BrowserTab) -> Text? {
  tab.set_clipboard("")
  tab.click("Copy link")
  (_, code) = (try tab.copied()).cut('#')
  "/#{try code}"
}

pub fn copied(tab: BrowserTab) -> Text { copy_link(tab) else panic("no link was copied") }

pub fn has_no_link(tab: BrowserTab, why: Str) -> Bool {
  copy_link(tab) is none and tab.has_text(css(".toast"), why)
}

pub fn tally(tab: BrowserTab) -> Text { tab.texts(css(".tally")).join("") }
