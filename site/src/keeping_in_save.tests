// Tests of making, editing and deleting villages in a save, without the page.
import json
import ./design
import ./grid { plot_at }
import ./levels
import ./progress { Progress }
import ./testing/samples { last_orders, shower, wish }
import ./testing/saved_steps { finish_in_three, finish_in_two, made, revise, send, start_over }
import ./village { title_fault }

test "a made village is played under its own id, with no hint" {
  var progress = made("Last orders", last_orders())
  expect progress.level().title == "Last orders" and progress.level().hint is none
  expect levels.all.all(level => level.id != progress.level_id)
  finish_in_three(edit progress)
  expect progress.seal(progress.level()) == :gold and progress.accidents_found() == 2
  expect json.decode<Progress>(json.encode(progress)) == progress
}

test "the gold seal is for the maker's fewest letters" {
  var progress = made("Last orders", last_orders())
  expect progress.level().par is none
  finish_in_three(edit progress)
  expect progress.level().par == 3
  start_over(edit progress)
  finish_in_two(edit progress)
  expect progress.level().par == 2
  best = copy progress.kept

  // This takes two letters as well, in the other order.
  start_over(edit progress)
  send(edit progress, 1, :stable, "C3")
  send(edit progress, 7, :stable, "E4")
  expect progress.level().is_finished(progress.game(progress.level()).land)
    and progress.kept == best
  start_over(edit progress)
  finish_in_three(edit progress)
  expect progress.kept == best and progress.seal(progress.level()) == :gold
  expect revise(edit progress, :paint(0, :lane)) == :changed and progress.level().par is none
}

test "a finish from before an edit doesn't count for the edited village" {
  var progress = made("Last orders", last_orders())
  send(edit progress, 1, :stable, "E4")
  for _ in 0..6 { progress.pause(progress.level(), :wait) }
  seen = copy progress
  expect revise(edit progress, :paint(0, :lane)) == :changed
  edited = copy progress
  expect progress.post_as_seen(seen, seen.level(), :stable, plot_at("C3")) is none
  expect progress == edited
}

test "a draft can't be played without a title, a stamp and a blueprint" {
  no_stamp = samples.after_edits(last_orders(), [:toggle_stamp(:stable)])
  no_wish = design.of_level(levels.named("open_country"))
  drafts = [("", last_orders()), (" \u{3000}", last_orders()), ("A", no_stamp), ("A", no_wish)]
  for (title, start) in drafts { expect made(title, start).level().id == "first_post" }
}

test "a title has up to 40 characters, however many code points an emoji takes" {
  for character in ["a", "雨", "e\u{301}", "🌧️", "🇳🇿", "👩🏻‍❤️‍💋‍👨🏼"] {
    expect title_fault(character.repeat(40)) is none
    expect title_fault(character.repeat(41)) == :too_long
  }

  expect title_fault("a" + "\u{301}".repeat(400)) == :too_many_marks
}

test "a new title clears nothing, and an edit clears the letters and the seal once it's allowed" {
  var progress = made("Last orders", last_orders())
  finish_in_three(edit progress)
  id = copy progress.level_id
  progress.retitle(id, "Tea")
  expect progress.retitle(id, "a".repeat(41)) fails :too_long
  expect progress.level().title == "Tea" and progress.seal(progress.level()) == :gold

  purple = design.Edit.change_shower(shower("A4", 1, :east))
  expect revise(edit progress, purple, may_clear: false) == :would_clear
  expect revise(edit progress, :paint(plot_at("C4"), :lane)) == :unchanged
  expect progress.game(progress.level()).letters_sent == 3
  expect revise(edit progress, purple) == :changed
  level = progress.level()
  expect progress.game(level) == level.start() and progress.seal(level) is none
  expect progress.knows(:ale)
}

test "an edit has to be allowed if there's only a letter, or only a seal, but not for waits" {
  var progress = made("Last orders", last_orders())
  progress.pause(progress.level(), :wait)
  expect revise(edit progress, :paint(0, :lane), may_clear: false) == :changed
  expect progress.game(progress.level()).time == 0
  if each(true, false) {
    send(edit progress, 0, :stable, "E4")
  } else {
    finish_in_three(edit progress)
    start_over(edit progress)
  }

  expect revise(edit progress, :paint(0, :arcade), may_clear: false) == :would_clear
}

test "an edit has to be allowed if an edited save has only a link to lose" {
  var finished = made("Last orders", last_orders())
  finish_in_two(edit finished)
  var progress = json.decode<Progress>(json.encode(finished).replace(`{"kept-1":2}`, `{}`))
  expect progress.seal(progress.level()) is none
  expect revise(edit progress, :paint(0, :lane), may_clear: false) == :would_clear
}

test "a blueprint is chosen from the save's own album" {
  var progress = made("Last orders", last_orders())
  expect revise(edit progress, :add_wish(wish(:ale, "A1"))) fails :not_in_album
  send(edit progress, 1, :stable, "E4")
  expect revise(edit progress, :add_wish(wish(:ale, "A1"))) == :changed
}

test "a thirty-first village is refused, and the rest stay in order when one is deleted" {
  var progress = Progress()
  for number in 1..=30 { expect progress.make("{number}", design.blank()) }
  full = copy progress
  expect not progress.make("31", design.blank()) and progress == full
  expect progress.delete_as_seen(full, "kept-2") and progress.make("31", design.blank())
  titles = progress.kept.values().map(village => copy village.title)
  expect titles.size == 30 and titles[..3] == ["1", "3", "4"] and titles[29] == "31"
}

test "a new village takes neither a deleted one's id, nor letters that an older release left" {
  var progress =
    json.decode<Progress>(`{"journals": {"kept-1": {}}, "fewest_letters": {"kept-2": 2}}`)
  expect progress.make("A", last_orders()) and progress.level_id == "kept-3"
  seen = copy progress
  expect progress.delete_as_seen(seen, "kept-3") and progress.level().id == "first_post"
  expect progress.make("B", last_orders()) and progress.level_id == "kept-4"
}

test "the ten villages and the open country can't be edited or deleted" {
  var progress = Progress()
  send(edit progress, 0, :bridge, "F3")
  seen = copy progress
  expect revise(edit progress, :paint(0, :river)) == :unchanged
  expect not progress.delete_as_seen(seen, "first_post") and progress == seen
}
