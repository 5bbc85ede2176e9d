import test_tabs { css, open_blank_tab, open_tab, wait }
import ./app
import ./testing/page_steps { post, save_key }
import ./words { Word }

with test_tabs

const news = "New in your album: RIDGE. Fine views, but no way across."

test "an accident is announced once it's built, and only the first time" {
  set_time_limit(120s)
  tab = open_tab("/")
  tab.click("Post it")
  wait(1s)
  expect not tab.is_visible(news)
  wait(3s)
  expect tab.is_visible(news)
  wait(20s)
  tab.click("Undo")
  post(tab)
  expect not tab.is_visible(news)
}

test "the album hides an accident's name until it's been built" {
  tab = open_tab("/")
  tab.click("Album")
  expect tab.has_text(css(".intro"), "found 0 of the 30 tiles")
  expect tab.texts(css("li:has([aria-label=bridge]) .entry"))
    == ["BRIDGE", "?????", "????", "?????", "????"]
  tab.click("Close")
  post(tab)
  tab.click("Album")
  expect tab.has_text(css(".intro"), "found 1 of the 30 tiles")
  expect tab.texts(css("li:has([aria-label=bridge]) .entry"))
    == ["BRIDGE", "RIDGE", "????", "?????", "????"]
  tab.click("ridge")
  expect tab.texts(css(".caption"))
    == ["RIDGE Fine views, but no way across. Soak BRIDGE in a blue shower."]
}

fn caption_for(entry: Str, accidents: Str) -> List<Text> {
  tab = open_blank_tab()
  tab.store(:local, save_key, `{"accidents": ` + accidents + "}")
  tab.visit("/")
  tab.click("Album")
  tab.click(entry)
  tab.texts(css(".caption i"))
}

test "RIDE's recipe starts from BRIDE, for a player who hasn't found RIDGE" {
  ride = css(".forked > :{each("first", "last")}-child [aria-label=ride]")
  expect caption_for(ride, `["bride", "ride"]`) == ["Soak BRIDE in any shower."]
}

test "a player who made ALE in one walk isn't told to find another word first" {
  expect caption_for("ale", `["ale"]`) == ["It comes from a word that you haven't found yet."]
}

test "the album has a picture of every word" {
  tab = open_tab("/")
  tab.click("Album")

  // LANE is there by itself and after PLANE, and RIDE is on both of BRIDGE's branches.
  expect tab.count(css(".entry .picture")) == Word.all.size + 2
}

test "no word's picture is blank, or another word's" {
  set_time_limit(120s)
  tab = open_tab("/")
  tab.click("Album")
  var seen = Map<Text, Word>()
  for word in Word.all {
    // Of a word that's drawn twice, this takes the first.
    place = match word {
      :lane => ".family:first-child"
      :ride => ".forked > :first-child"
      else => ".family"
    }

    drawing = "{place} .entry [data-drawing={word.name}]"
    shapes = ["path", "rect", "circle", "ellipse:not(.shadow)"]
    counts = shapes.map(shape => tab.count(css("{drawing} {shape}")))
    expect counts.sum() > 0

    // The counts of its shapes, and its first outline, are enough to tell a drawing from the rest.
    var features = counts.map(count => "{count}").join(" ")
    first = css("{drawing} > path:first-of-type")
    if tab.count(first) == 1 { features.add(tab.attribute(first, "d") else "") }
    expect seen.get(features) is none
    seen[features] = word
  }
}
