// Tests of tabs that act at the same moment, as they do after "Open all" on bookmarks.
import json
import random
import test_tabs { BrowserTab, css, open_blank_tab }
import ./app
import ./design
import ./link
import ./progress { Progress }
import ./testing/page_steps { open_village, open_with_save, save_key, tally, wait_and_post }
import ./testing/sample_links { link_titled }
import ./testing/samples { old_save }

with test_tabs

// A browser has no lock on its storage. Each tab works on a copy, and hears of the others' writes a
// little later. So each of these tabs has its own storage, and `agreed` is what they last shared.
data Browser { tabs: List<BrowserTab>, agreed: Map<Text, Text> }

fn open_browser(save: Str, tab_count: Int) -> Browser {
  tabs = List.filled_by(tab_count, number => open_blank_tab(browser: "{number}"))
  for tab in tabs { tab.store(:local, save_key, save) }
  Browser { tabs, agreed: stored(tabs[0]) }
}

fn stored(tab: BrowserTab) -> Map<Text, Text> {
  Map.of(tab.stored_keys(:local), key => (copy key, tab.stored(:local, key) else ""))
}

fn changed_keys(before: Map<Text, Text>, after: Map<Text, Text>) -> List<Text> {
  (before.keys() + after.keys()).filter(key => before.get(key) != after.get(key))
}

// The tabs hear of each other's writes, until there are no more. Of two to one key, the last wins.
fn Browser.settle(edit self) {
  loop {
    copies = @tabs.map(tab => stored(tab))
    if copies.all(own => own == @agreed) { return }
    before = copy @agreed
    for own in copies {
      for key in changed_keys(before, own) {
        if own.get(key) is some(text) { @agreed[key] = text } else { _ = @agreed.swap_remove(key) }
      }
    }

    for index, tab in @tabs {
      for key in Set.of(changed_keys(copies[index], @agreed)) {
        tab.store(:local, key, @agreed.get(key).map(text => text[..]))
      }
    }
  }
}

fn open_at_once(save: Str, titles: [Text]) -> Browser {
  var browser = open_browser(save, titles.size)
  for index, title in titles { browser.tabs[index].visit("/#{link_titled(title)}") }
  browser.settle()
  browser
}

// The titles of the made and received villages, in alphabetical order.
fn listed(tab: BrowserTab) -> List<Text> {
  tab.click("Villages")
  titles = tab.texts(css(".kept .postcard > span")).sorted()
  expect tab.count(css("li:first-child > .postcard [aria-label='gold seal']")) == 1
  tab.click("Close")
  titles
}

fn delete(tab: BrowserTab, title: Str) {
  tab.click("Villages")
  tab.click("Delete {title}")
  tab.click("Delete it")
  tab.click("Close")
}

// Village 1 has its gold seal, and this many drafts are kept.
fn save_with(drafts: Int) -> Text {
  var progress = json.decode<Progress>(old_save)
  for _ in 0..drafts { expect progress.make("Draft", design.blank()) }
  progress.go_to("open_country", false)
  json.encode(progress)
}

fn says_no_room(tab: BrowserTab) -> Bool {
  tab.count(css(".toast"), showing: "That link wasn't opened. This browser keeps 30") == 1
}

test "links that are opened at once each add their village, once" {
  set_time_limit(120s)
  titles: List<Text> =
    each(["One", "Two", "Three"], ["One", "Two", "Three", "Four", "Five"], ["One", "One", "One"])
  expected = if titles[1] == "One" { titles[..1].sorted() } else { titles.sorted() }
  for tab in open_at_once(old_save, titles).tabs {
    expect listed(tab) == expected and tab.count(css(".toast")) == 0 and tab.address() == "/"
    tab.reload()
    expect listed(tab) == expected
  }
}

test "a village that's deleted stays deleted, though the tab that opened it is still open" {
  set_time_limit(120s)
  var browser = open_at_once(old_save, ["One", "Two", "Three"])
  tabs = copy browser.tabs
  delete(tabs[each(0..3)], "Two")
  browser.settle()
  for tab in tabs {
    expect listed(tab) == ["One", "Three"]
    open_village(tab, "One")
    tab.click("Wait")
    browser.settle()
    tab.reload()
    browser.settle()
  }

  for tab in tabs { expect listed(tab) == ["One", "Three"] }
}

test "with room for one of three links, the other two tabs say that there's no room" {
  set_time_limit(120s)
  titles: List<Text> = ["One", "Two", "Three"]
  tabs = open_at_once(save_with(29), titles).tabs
  expect tabs.count(tab => says_no_room(tab)) == 2
  winner = tabs.find_where(tab => not says_no_room(tab)) else panic("one had room")
  for tab in tabs {
    tab.reload()
    expect listed(tab) == List<Text>.filled(29, "Draft") + [titles[winner]]
  }
}

type Move = rest | post | make | delete

test "whatever else a tab does meanwhile, a link loses no village or letter without a word" {
  set_time_limit(300s)

  // A session takes seconds, so there are a few long ones, and not hundreds of generated ones.
  (seed, drafts) = each((1, 0), (2, 26), (3, 28))
  var rng = random.new(seed)
  var browser = open_browser(save_with(drafts), 4)
  (player, openers) = (copy browser.tabs[0], copy browser.tabs[1..])
  player.visit("/")
  player.click("Mute")
  browser.settle()

  var titles = List<Text>.filled(drafts, "Draft"), letters = Map<Text, Int>()
  for _ in 0..8 {
    // The player's tab makes a move, and before they hear of it the others each open a link.
    received = letters.keys()
    chosen = received.get(rng.below(received.size + 1))
    match (Move.all[rng.below(Move.all.size)], chosen) {
      (:post, some(title)) => {
        open_village(player, title)
        wait_and_post(player, 0, "C5")
        letters[title] += 1
      }
      (:delete, some(title)) => {
        delete(player, title)
        titles.retain(other => other != title)
        _ = letters.swap_remove(title)
      }
      (:make, _) if titles.size < 30 => {
        page_steps.make_village(player)
        titles.push("Untitled")
      }
      else => {}
    }

    opened = openers.map(_ => "No. {rng.below(7)}")
    for index, tab in openers { tab.visit("/#{link_titled(opened[index])}") }
    browser.settle()

    var refused = List<Text>()
    for index, tab in openers {
      title = opened[index]
      if says_no_room(tab) {
        refused.push(title)
        tab.click("OK")
      } else if not titles.has(title) {
        titles.push(title)
        letters[title] = 0
      }
    }

    if rng.below(2) == 0 { browser.tabs[rng.below(4)].reload() }
    expect titles.size <= 30 and listed(player) == titles.sorted()
    expect refused.all(title => titles.size == 30 and not titles.has(title))
  }

  for title, count in letters {
    open_village(player, title)
    expect tally(player) == "{count.with_noun("letter", "letters")} sent · gold seal for 2"
  }
}

test "a link that's crowded out after its tab has closed waits until there's room" {
  set_time_limit(120s)
  tab = open_with_save(save_with(29))
  for place, title in ["One", "Two"] {
    tab.store(:local, "{save_key}.link.{place}.closed", link_titled(title))
  }

  expect listed(tab)[29..] == ["One"] and tab.count(css(".toast")) == 0
  delete(tab, "One")
  expect listed(tab)[29..] == ["Two"]
}

test "a link that a move has saved isn't opened again by a tab that still finds it in the inbox" {
  tab = open_with_save(old_save)
  tab.visit("/#{link_titled("One")}")
  inbox = stored(tab).filter((key, _) => key.contains(".link."))
  expect inbox.size == 1
  delete(tab, "One")
  for key, code in inbox { tab.store(:local, key, code) }
  expect listed(tab) == []
  tab.visit("/#{link_titled("One")}")
  expect listed(tab) == ["One"]
}
