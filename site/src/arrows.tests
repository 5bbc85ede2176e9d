// Tests of the album's arrows, which are read as a player reads them: by where they're drawn.
import json
import test_tabs { BoundingBox, BrowserTab, css, open_blank_tab }
import ./app
import ./testing/page_steps { save_key }
import ./wording { capitals }
import ./words { Wind, Word }

with test_tabs

const accidents = Word.all.filter(word => not word.is_stocked)

fn open_album(found: List<Word>) -> BrowserTab {
  tab = open_blank_tab()
  tab.store(:local, save_key, json.fill(`{"accidents": ?}`, found.map(word => "{word.name}")))
  tab.visit("/")
  tab.click("Album")
  tab
}

data Entry { word: Word, box: BoundingBox }

// These go by the pictures, since a silhouette has no name.
fn entries(tab: BrowserTab) -> List<Entry> {
  Word.all.flat_map(
    word => tab.bounding_boxes(css(".entry:has([data-drawing={word.name}])"))
      .map(box => Entry { word, box })
  )
}

fn nearest(candidates: [Entry], arrow: BoundingBox) -> Text {
  entry = candidates.min_by(entry => distance(entry.box, arrow)) else return "nothing"
  capitals(entry.word)
}

fn distance(a: BoundingBox, b: BoundingBox) -> Int {
  across = (a.x + a.width / 2.0) - (b.x + b.width / 2.0)
  down = (a.y + a.height / 2.0) - (b.y + b.height / 2.0)
  (across * across + down * down).sqrt().to_int() else panic("a box has a place")
}

// Each arrow that matches, as in "TEAM to TEA". It joins the nearest picture on either side.
fn drawn_arrows(tab: BrowserTab, selector: Str) -> List<Text> {
  all = entries(tab)
  tab.bounding_boxes(css(selector)).map(arrow => {
    from = nearest(all.filter(entry => entry.box.x < arrow.x), arrow)
    to = nearest(all.filter(entry => entry.box.x > arrow.x), arrow)
    "{from} to {to}"
  })
}

fn family_arrows(tab: BrowserTab, word: Word) -> List<Text> {
  drawn_arrows(tab, "li:has([aria-label={word.name}]) .arrow").sorted()
}

test "STREAM's branches are drawn apart, and no arrow leaves STEM" {
  set_time_limit(120s)
  expect family_arrows(open_album(accidents), :stream)
    == ["STEAM to STEM", "STEAM to TEAM", "STREAM to STEAM", "TEAM to TEA"]
}

test "RIDE has an arrow from RIDGE and another from BRIDE" {
  set_time_limit(120s)
  expect family_arrows(open_album(accidents), :bridge)
    == ["BRIDE to RIDE", "BRIDGE to BRIDE", "BRIDGE to RIDGE", "RIDGE to RIDE"]
}

// Each pair of words that one soaking joins.
fn real_soakings() -> List<Text> {
  var pairs = List<Text>()
  for from in Word.all {
    for to in Word.all {
      if to != from and Wind.all.any(wind => from.soaked(wind) == to) {
        pairs.push("{capitals(from)} to {capitals(to)}")
      }
    }
  }

  pairs.sorted()
}

test "there are 32 soakings, and none of them is of LANE or ARCADE" {
  pairs = real_soakings()
  expect pairs.size == 32 and pairs.has("PLANE to LANE")
  expect not pairs.any(pair => pair.starts_with("LANE") or pair.starts_with("ARCADE"))
}

test "every arrow is a soaking, and every soaking has an arrow, with no scrolling sideways" {
  set_time_limit(120s)
  tab = open_album(if each(true, false) { accidents } else { [] })
  for (width, height) in [(1280, 800), (667, 375), (360, 740)] {
    tab.resize(width, height)
    expect drawn_arrows(tab, "dialog .arrow").sorted() == real_soakings()
    expect not tab.overflows_horizontally(css("html, dialog, dialog li"))
  }
}

test "five arrows are blue, five are purple, and the rest are grey" {
  set_time_limit(120s)
  tab = open_album(if each(true, false) { accidents } else { [] })
  expect drawn_arrows(tab, "dialog .arrow.from-west").sorted()
    == ["BOAT to OAT", "BRIDGE to RIDGE", "BROOK to ROOK", "PINE to PIE", "STEAM to TEAM"]
  expect drawn_arrows(tab, "dialog .arrow.from-east").sorted()
    == ["BOAT to BOA", "BRIDGE to BRIDE", "BROOK to BOOK", "PINE to PIN", "STEAM to STEM"]
  expect tab.count(css("dialog .arrow:not(.from-west, .from-east)")) == 22
}

test "a screen reader hears each soaking as the word, the arrow and then what it makes" {
  tab = open_album(accidents)
  for from in Word.all {
    arrow = "[role=img][aria-label$=' shower, {from.name} soaks into']"
    heard = tab.texts(css("{arrow} + .entry")).map(to => "{capitals(from)} to {to}")
    expect heard.sorted() == real_soakings().filter(pair => pair.starts_with("{capitals(from)} "))
  }
}

test "a screen reader hears which shower does each soaking" {
  tab = open_album(accidents)
  expect tab.texts(css("[aria-label^='In a blue shower,'] + .entry"))
    == ["RIDGE", "TEAM", "PIE", "ROOK", "OAT"]
  expect tab.texts(css("[aria-label^='In a purple shower,'] + .entry"))
    == ["BRIDE", "STEM", "PIN", "BOOK", "BOA"]
  expect tab.count(css("[aria-label^='In any shower,'] + .entry")) == 22
}

test "in a new game the accidents are silhouettes, which neither a word nor an arrow names" {
  tab = open_album([])
  expect tab.has_text(css(".intro"), "found 0 of the 30 tiles")
  (_, some(album)) = tab.screen().cut_text("(dialog: Album)") else panic("the album is open")
  expect album.contains("(In any shower, stream soaks into)")
  expect album.contains("(In a blue shower, the 5-letter word soaks into)")
  said = album.lower_ascii().bytes.map(byte => if byte is 'a'..='z' { byte } else { ' ' })
  for word in accidents {
    expect not said.contains(" {word.name} ")
    expect tab.count(css(".entry:not(.unknown) [data-drawing={word.name}]")) == 0
  }
}
