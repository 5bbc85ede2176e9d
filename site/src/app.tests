import test_tabs { css, open_tab, wait }
import ./testing/page_steps { built, click_times, plot, post, promised, send }

with test_tabs

test "the first screen shows a bridge on its way to becoming a ridge" {
  tab = open_tab("/")
  expect tab.is_visible("To the builder at F3, 6 steps away")
  expect promised(tab) == ["RIDGE"] and tab.is_visible("The rain will take B at C4.")
  expect tab.texts(css(".writing del")) == ["B"] and tab.texts(css(".forecast text")) == ["RIDGE"]
  expect tab.count(css(":is(.forecast, .envelope) [data-drawing=ridge]")) == 2
  expect tab.texts(css(".drop[data-plot=C4]")) == ["B"] and tab.count(css(".drop")) == 1
  expect tab.attribute(css(".trail"), "points")
    == "150,450 250,450 250,350 250,250 350,250 450,250 550,250"
}

test "waiting changes the preview, and a wait can be taken back" {
  tab = open_tab("/")
  expect tab.is_disabled("Take back a wait")
  click_times(tab, "Wait", 2)
  expect promised(tab) == ["BRIDGE"] and tab.is_visible("It will stay dry all the way.")
  expect tab.count(css(".drop")) == 0
  tab.click("Take back a wait")
  expect promised(tab) == ["RIDGE"]
}

test "at every moment of the weather, what's built is what the preview promised" {
  set_time_limit(120s)
  waits = each(0..9)
  tab = open_tab("/")
  click_times(tab, "Wait", waits)
  expected = if waits is 0 | 1 | 8 { "ridge" } else { "bridge" }
  expect promised(tab) == [expected.upper_ascii()]
  post(tab)
  expect built(tab, "F3") == expected
}

test "Undo pulls the tile down, and puts the letter back on the desk" {
  tab = open_tab("/")
  expect tab.is_disabled("Undo")
  post(tab)
  tab.click("house")
  click_times(tab, "Wait", 3)
  tab.click("Undo")
  expect built(tab, "F3") is none and promised(tab) == ["RIDGE"] and tab.is_disabled("Undo")
}

test "Undo brings back the lane that was built over, and the weather of that moment" {
  set_time_limit(120s)
  tab = open_tab("/")
  tab.click("Mute")
  click_times(tab, "Wait", 2)
  send(tab, "house", "D3")
  click_times(tab, "Wait", 2)
  tab.reload()
  expect built(tab, "D3") == "house" and tab.is_visible("1 letter sent · gold seal for 2")
  tab.click("Undo")
  expect built(tab, "D3") == "lane" and tab.is_visible("0 letters sent · gold seal for 2")
  tab.click("bridge")
  tab.click(plot("F3"))
  expect promised(tab) == ["BRIDGE"]
  tab.click("Take back a wait")
  expect promised(tab) == ["RIDGE"]
}

test "the showers never move by the clock" {
  tab = open_tab("/")
  tab.click("Mute")
  tab.click("Wait")

  // One more step of the weather would let the letter through dry.
  for pause in [1s, 5s, 1m, 1h] {
    wait(pause)
    expect promised(tab) == ["RIDGE"]
  }

  post(tab)
  expect built(tab, "F3") == "ridge"
}

test "a letter that can't be delivered can't be posted, and the envelope says why" {
  tab = open_tab("/")
  tab.click("house")
  for (address, why) in [("F3", "That's water."), ("D2", "is listed"), ("H2", "can't get there")] {
    tab.click(plot(address))
    expect tab.has_text(css(".envelope"), why)
      and tab.is_disabled("Post it")
      and promised(tab) == []
  }
}

test "a village outlasts a reload, and another tab's move changes this one's preview" {
  (tab, other) = (open_tab("/"), open_tab("/"))
  click_times(other, "Wait", 2)
  expect promised(tab) == ["BRIDGE"]
  post(tab)
  tab.reload()
  expect built(tab, "F3") == "bridge" and built(other, "F3") == "bridge"
}

test "the game can be played when nothing can be saved" {
  tab = open_tab("/")
  tab.set_storage_full(true)
  click_times(tab, "Wait", 2)
  post(tab)
  expect built(tab, "F3") == "bridge"
}

test "the carrier walks the route, and the letter changes where the preview said it would" {
  set_time_limit(120s)
  tab = open_tab("/")
  tab.click("Post it")
  var seen = List<Text>()
  while tab.is_visible("Skip") {
    expect built(tab, "F3") is none and promised(tab) == ["RIDGE"]
    at = tab.attribute(css(".carrier[data-plot]"), "data-plot") else "nowhere"
    sight = "{at} {tab.texts(css(".carrier text")).join("")}"
    expect tab.count(css(".writing del")) == (if sight.contains("BRIDGE") { 0 } else { 1 })
    if seen.last() != sight { seen.push(sight) }
    wait(50ms)
  }

  expect seen.join(", ")
    == "B5 BRIDGE, C5 BRIDGE, C4 BRIDGE, C4 RIDGE, C3 RIDGE, D3 RIDGE, E3 RIDGE, F3 RIDGE"
  expect built(tab, "F3") == "ridge" and tab.count(css(".carrier")) == 0
}

test "a letter on its way can't be sent twice, or readdressed" {
  set_time_limit(120s)
  tab = open_tab("/")
  tab.double_click("Post it")
  tab.click(plot("D4"))
  expect tab.is_disabled("house") and tab.is_disabled("Undo")
  expect tab.is_visible("To the builder at F3, 6 steps away")
  wait(10s)
  tab.click("Undo")
  expect built(tab, "F3") is none and tab.is_disabled("Undo")
}

test "a reload in the middle of a trip loses nothing" {
  tab = open_tab("/")
  tab.click("Post it")
  wait(500ms)
  tab.reload()
  expect built(tab, "F3") == "ridge" and not tab.is_visible("Skip")
}

test "a trip that was skipped doesn't come back to disturb the next letter" {
  tab = open_tab("/")
  post(tab)
  tab.click(plot("C2"))
  wait(10s)
  expect tab.is_visible("To the builder at C2, 4 steps away") and not tab.is_visible("Skip")
}

test "the sound stays off once it's been turned off" {
  tab = open_tab("/")
  tab.click("Mute")
  tab.reload()
  expect tab.is_visible("Unmute") and not tab.is_visible("Mute")
}
