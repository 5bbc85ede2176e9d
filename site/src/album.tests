import test_tabs { css, open_tab, wait }
import ./app
import ./page_steps { post }
import ./words { Word }

with test_tabs

const news = "New in your album: RIDGE. Fine views, but no way across."

test "an accident is announced once it's built, and only the first time" {
  set_time_limit(120s)
  tab = open_tab("/")
  tab.click("Post it")
  wait(1s)
  expect not tab.is_visible(news)
  wait(3s)
  expect tab.is_visible(news)
  wait(20s)
  tab.click("Undo")
  post(tab)
  expect not tab.is_visible(news)
}

test "the album hides an accident's name until it's been built" {
  tab = open_tab("/")
  tab.click("Album")
  expect tab.has_text(css(".intro"), "found 0 of the 30 tiles")
  expect tab.texts(css("li:has([aria-label=bridge]) .entry"))
    == ["BRIDGE", "?????", "?????", "????"]
  tab.click("Close")
  post(tab)
  tab.click("Album")
  expect tab.has_text(css(".intro"), "found 1 of the 30 tiles")
  expect tab.texts(css("li:has([aria-label=bridge]) .entry"))
    == ["BRIDGE", "RIDGE", "?????", "????"]
  tab.click("ridge")
  expect tab.texts(css(".caption"))
    == ["RIDGE Fine views, but no way across. Soak BRIDGE in a blue shower."]
}

test "the album has a picture of every word" {
  tab = open_tab("/")
  tab.click("Album")

  // LANE is there twice, by itself and as what becomes of PLANE.
  expect tab.count(css(".entry .picture")) == Word.all.size + 1
}
