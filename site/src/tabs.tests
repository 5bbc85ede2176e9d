// Tests of a tab that has missed another tab's move, as one that's frozen in the background does.
import random
import test_tabs { BrowserTab, css, open_tab }
import ./app
import ./grid { plot_at }
import ./levels
import ./testing/page_steps {
  built, click_times, miss_moves, open_village, plot, post, promised, save_key, saved, send,
}

with test_tabs

fn start_over(tab: BrowserTab) {
  tab.click("Start over")
  tab.click("Clear it")
}

test "a tab that missed a move sends nothing, and shows the new preview instead" {
  set_time_limit(120s)
  (tab, other) = (open_tab("/"), open_tab("/", browser: "other"))
  tab.click("Mute")
  click_times(other, "Wait", 2)
  miss_moves(tab, other)
  expect promised(tab) == ["RIDGE"]
  tab.click("Post it")
  expect not tab.is_visible("Skip") and built(tab, "F3") is none
  expect tab.stored(:local, save_key) == other.stored(:local, save_key)
  expect promised(tab) == ["BRIDGE"]
  post(tab)
  expect built(tab, "F3") == "bridge"
}

test "a tab that missed a letter doesn't undo it unseen" {
  set_time_limit(120s)
  (tab, other) = (open_tab("/"), open_tab("/", browser: "other"))
  for player in [tab, other] {
    player.click("Mute")
    post(player)
  }

  send(other, "house", "D4")
  miss_moves(tab, other)
  expect built(tab, "D4") is none
  tab.click("Undo")
  expect tab.stored(:local, save_key) == other.stored(:local, save_key)
  expect built(tab, "D4") == "house" and built(tab, "F3") == "ridge" and promised(tab) == []
  tab.click("Undo")
  expect built(tab, "D4") is none and built(tab, "F3") == "ridge" and promised(tab) == ["HOUSE"]
}

test "a tab that missed a letter doesn't clear it unseen" {
  set_time_limit(120s)
  (tab, other) = (open_tab("/"), open_tab("/", browser: "other"))
  for player in [tab, other] {
    player.click("Mute")
    post(player)
  }

  send(other, "house", "D4")
  miss_moves(tab, other)
  expect built(tab, "D4") is none
  start_over(tab)
  expect tab.stored(:local, save_key) == other.stored(:local, save_key)
  expect built(tab, "D4") == "house" and built(tab, "F3") == "ridge"
  start_over(tab)
  expect built(tab, "D4") is none and built(tab, "F3") is none
}

test "a letter that another tab posts while the question is open isn't cleared" {
  set_time_limit(120s)
  (tab, other) = (open_tab("/"), open_tab("/"))
  tab.click("Mute")
  post(tab)
  tab.click("Start over")
  send(other, "house", "D4")
  tab.click("Clear it")
  expect built(tab, "D4") == "house" and built(tab, "F3") == "ridge"
}

type Stamp = lane | stream | stable
type Spot = c3 | d3 | e2 | f1
type Move = wait | unwait | undo | reload | send(Stamp, Spot)

// Half of the moves are letters.
table move_for(roll: Int, stamp: Stamp, spot: Spot) -> Move {
  0 | _ | _ => :wait
  1 | _ | _ => :unwait
  2 | _ | _ => :undo
  3 | _ | _ => :reload
  _ | _ | _ => :send(stamp, spot)
}

fn click_if_enabled(tab: BrowserTab, label: Str) -> Bool {
  is_enabled = tab.is_enabled(label)
  if is_enabled { tab.click(label) }
  is_enabled
}

// A tab sends its letter just if it's up to date, and then builds the word that it showed.
fn try_letter(tab: BrowserTab, word: Str, spot: Str, is_up_to_date: Bool) -> Bool {
  tab.click(css(".stamps button", text: word))
  tab.click(plot(spot))
  [shown] = promised(tab) else return false
  before = tab.stored(:local, save_key)
  tab.click("Post it")
  expect tab.is_visible("Skip") == is_up_to_date
  if is_up_to_date {
    tab.click("Skip")
    expect built(tab, spot) == shown.lower_ascii()
  } else {
    expect tab.stored(:local, save_key) == before
  }

  true
}

// Returns false if the page didn't offer the move.
fn try_move(tab: BrowserTab, move: Move, is_up_to_date: Bool) -> Bool {
  match move {
    :wait => click_if_enabled(tab, "Wait")
    :unwait => click_if_enabled(tab, "Take back a wait")
    :undo => click_if_enabled(tab, "Undo")
    :send(stamp, spot) => try_letter(tab, stamp.name, spot.name.upper_ascii(), is_up_to_date)
    :reload => {
      tab.reload()
      true
    }
  }
}

fn expect_saved_village(tab: BrowserTab) {
  land = saved(tab).game(levels.named("open_country")).land
  for spot in Spot.all.map(spot => spot.name.upper_ascii()) {
    expect built(tab, spot) == land.tile(plot_at(spot))?.name
  }
}

test "however two tabs take turns, each builds only the word that it showed" {
  set_time_limit(300s)

  // A session takes seconds, so there are a few long ones, and not hundreds of generated ones.
  var rng = random.new(each(1, 2, 3))
  tabs = [open_tab("/"), open_tab("/", browser: "other")]
  for tab in tabs {
    tab.click("Mute")
    open_village(tab, "Open country")
  }

  // The save that each tab last read or heard of.
  var known = tabs.map(tab => tab.stored(:local, save_key))
  for _ in 0..30 {
    (mine, is_heard) = (rng.below(2), rng.below(2) == 0)
    theirs = 1 - mine
    move = move_for(rng.below(8), Stamp.all[rng.below(3)], Spot.all[rng.below(4)])
    before = tabs[mine].stored(:local, save_key)
    if not try_move(tabs[mine], move, known[mine] == before) { continue }
    expect_saved_village(tabs[mine])
    known[mine] = tabs[mine].stored(:local, save_key)
    if known[mine] != before {
      tabs[theirs].store(:local, save_key, known[mine], is_heard: is_heard)
      if is_heard { known[theirs] = known[mine] }
    }
  }
}
