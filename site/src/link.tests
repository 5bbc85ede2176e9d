import random
import unicode
import ./design { Edit }
import ./grid { address }
import ./level { Level }
import ./levels
import ./progress { Progress }
import ./testing/sample_links { Part, forged, link_in_two, link_titled }
import ./testing/samples { last_orders, wish }
import ./testing/saved_steps { finish_in_two, largest, made, own, send }
import ./testing/solutions

fn code_of(progress: Progress) -> Text { code_for(own(progress)) else panic("it was finished") }

fn refusal(code: Str) -> Flaw? {
  _ = read(code) catch found { return found }
  none
}

test "a link that was sent goes on opening as the same village" {
  var progress = made("Last orders", last_orders())
  expect code_for(own(progress)) is none
  finish_in_two(edit progress)
  expect code_of(progress) == link_in_two
  village = read(link_in_two)
  expect village.title == "Last orders" and village.design == last_orders() and village.is_received
  expect village.puzzle().par == 2
}

test "each word, patch and wind has the number that it has in links that were sent" {
  expect Word.all[..50].map(word => word.name).join(" ")
    == "lane arcade plane bridge ridge bride ride stream steam team stem tea beacon bacon house "
      + "hose maize maze stable table tale ale pine pie pin larch arch arc brook rook book dragoon "
      + "dragon hedge edge marsh mars stair star boat oat boa wheel heel eel crowd crow cow bush bus"
  expect Patch.all.map(patch => patch.name).join(" ")
    == "grass river lane arcade bridge boat bush hedge house larch maize marsh pine ridge"
  expect Wind.all == [:west, :east] and Word.all.size <= base
}

test "a copy of each of the ten villages can be finished and sent" {
  for level in levels.all[..10] {
    var progress = made(level.title, design.of_level(level))
    for move in solutions.moves(level.id) {
      send(edit progress, move.waits, move.word, move.address)
    }

    opened = read(code_of(progress)).level(level.id)
    expect Level { ..opened, brief: level.brief, hint: level.hint } == level
  }
}

test "any village that's finished opens from its link just as it was made" (
  characters: List<Char>,
  edits: List<Edit>,
  waits: u8,
) {
  title = "!" + characters[..min(characters.size, 39)].map(character => "{character}").join("")
  var start = design.blank()
  for change in edits {
    start = design.edited(start, change, Word.all) catch _ { continue }
  }

  // Whatever else it has, it asks for an arcade beside the post office, which no rain can spoil.
  spot = if start.post_office < 9 { start.post_office + 9 } else { start.post_office - 9 }
  var last_edits = start.wishes.map(wish => Edit.remove_wish(wish))
  last_edits.extend([:paint(spot, :grass), :add_wish(Wish { word: :arcade, plot: spot })])
  if not start.stock.has(:arcade) { last_edits.push(:toggle_stamp(:arcade)) }
  finished = samples.after_edits(start, last_edits)
  var progress = made(title, finished)
  send(edit progress, waits, :arcade, address(spot))
  opened = read(code_of(progress))
  expect opened.title == title and opened.design == finished and opened.puzzle().par == 1
}

test "the largest village's code leaves 180 characters for the page's address" {
  set_time_limit(120s)
  progress = largest(30)
  code = code_of(progress)
  expect code.size == 1817 and read(code).design == own(progress).design
  expect read(code).title == saved_steps.longest_title and read(code).puzzle().par == 30
}

test "a village that took 31 letters has no link, and one that's written for it is refused" {
  set_time_limit(120s)
  village = own(largest(31))
  expect village.is_solved() and code_for(village) is none
  expect refusal(write(village)) == :over_limits
}

test "a link that's cut short, or has any one character changed, is damaged" {
  for at in 0..link_in_two.size {
    other = if link_in_two[at] == '1' { "0" } else { "1" }
    expect refusal(link_in_two[..at]) == :damaged
    expect refusal("{link_in_two[..at]}{other}{link_in_two[at + 1..]}") == :damaged
  }

  expect refusal(link_in_two + "0") == :damaged
}

test "a link in good form is refused if it breaks a limit, or its letters don't finish it" {
  cases: List<(Part, Text, Flaw)> = [
    (:version, "v2", :damaged),
    (:title, "雨0", :damaged),
    (:showers, "R1", :damaged),
    (:office, "", :over_limits),
    (:office, "SS", :over_limits),
    (:office, "s", :over_limits),
    (:office, "T", :over_limits),  // That's C4, which has a lane.
    (:map, "0".repeat(53), :over_limits),
    (:map, "E" + "0".repeat(53), :over_limits),
    (:showers, "R10T10", :over_limits),
    (:showers, "R00", :over_limits),
    (:showers, "RA0", :over_limits),
    (:showers, "R12", :over_limits),
    (:stock, "", :over_limits),
    (:stock, "II", :over_limits),
    (:stock, "IL", :over_limits),  // ALE isn't a stamp.
    (:wishes, "", :over_limits),
    (:wishes, "LVJKLV", :over_limits),
    (:wishes, "LVJKLS", :over_limits),
    (:wishes, "LVJK0T", :over_limits),  // That asks for the lane at C4.
    (:wishes, "LVJKL0L1L2L3L4L5L6", :over_limits),
    (:title, "", :over_limits),
    (:title, "000W", :over_limits),  // That's a space.
    (:title, "001Z".repeat(41), :over_limits),
    (:title, "zzzz", :over_limits),
    (:title, "0ENs", :over_limits),  // That's half of a UTF-16 pair.
    (:title, "001Z".repeat(5000), :over_limits),
    (:showers, "R11", :unfinished),
    (:solution, "", :unfinished),
    (:solution, "IV1", :unfinished),
    (:solution, "IV1IK6IK0", :unfinished),
    (:solution, "LV0JK0", :unfinished),  // That orders ALE and TABLE themselves.
  ]
  for (part, text, expected) in cases { expect refusal(forged(part, text)) == expected }
  expect refusal(forged(:title, "001Z".repeat(40))) is none
}

test "however a link is rewritten, a village that opens can be played to its gold seal" (
  seed: u32,
) {
  var rng = random.new(seed)
  var text = "{link_in_two.cut_last('.').0}"
  for _ in 0..=rng.below(3) {
    (at, digit) = (rng.below(text.size), rng.below(if rng.below(2) == 0 { 14 } else { base }))
    text = "{text[..at]}{digits[digit..digit + 1]}{text[at + rng.below(2)..]}"
  }

  village = read(sealed(text)) catch _ { return }
  var progress = made(village.title, village.design)
  for letter in village.solution {
    send(edit progress, letter.waits, letter.word, address(letter.plot))
  }

  game = progress.game(progress.level())
  expect village.puzzle().is_finished(game.land) and game.letters_sent == village.puzzle().par
}

// The README's list, by Unicode's own tables.
fn blank_characters() -> Set<Char> {
  var ranges: List<Int> = [0x2800, 0x2800, 0xFFF9, 0xFFFC, 0x13430, 0x1343F]
  for name in ["White_Space", "Cc", "Default_Ignorable_Code_Point"] {
    ranges.extend(unicode.property_ranges(name) else panic("Unicode has that property"))
  }

  var all = Set<Char>()
  for range in ranges.chunks(2) {
    for code in range[0]..=range[1] { all.add(Char.of(u32(code)) else panic("it's a character")) }
  }

  all
}

test "any one character is a title, unless it's a space, a control or of zero width" {
  set_time_limit(120s)
  blank = blank_characters()
  var village = read(link_in_two)
  for code in 0..=0x10FFFF {
    character = Char.of(u32(code)) else continue
    village.title = "{character}"
    expect (code, village.has_title()) == (code, not blank.has(character))
  }
}

test "no link has a title of only blank characters, and beside a visible one they're kept" (
  seed: u32,
) {
  // Most of the blank characters are unassigned ones, at the end.
  var rng = random.new(seed), blank = List<Text>()
  for character in blank_characters() { blank.push("{character}") }
  blank.sort()
  var parts = List.filled_by(rng.below(6) + 1, _ => copy blank[rng.below(500)])
  expect refusal(link_titled(parts.join(""))) == :over_limits
  expect code_for(Village { ..read(link_in_two), title: parts.join(""), is_received: false })
    is none
  parts.insert(rng.below(parts.size + 1), "雨")
  expect read(link_titled(parts.join(""))).title == parts.join("")
}
