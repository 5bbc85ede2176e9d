// How a village is written in a link. Links that have been sent must go on opening as they did, so
// neither this nor the order of Word's and Patch's rows may change.
//
// A code has nine parts, with dots between them: the version, the post office, the map, the
// showers, the stock, the blueprints, the solution, the title and a checksum. The middle seven have
// one digit or letter for each number. No part has punctuation that a chat app might act on.
import crc
import ./design { Design, Patch, Sketch }
import ./grid { Plot, columns, plot_count }
import ./journal { Letter }
import ./level { Wish }
import ./village { Village, title_fault }
import ./weather { Shower }
import ./words { Wind, Word }

pub const max_length = 2000
pub const max_letters = 30

const version = "v1"
const digits = "0123456789ABCDEFGHIJKLMNOPQRSTUVWXYZabcdefghijklmnopqrstuvwxyz"
const base = digits.size

pub type Flaw = damaged | over_limits | unfinished

// Anyone can write a code, so nothing in it is believed until it's been checked.
pub fn read(code: Str) -> Village fails Flaw {
  claim if succeeds { result.is_received and is_fit_to_send(result) }

  // A village has just one code, so different links are different villages.
  claim if succeeds { write(result) == code }

  if code.size > max_length { fail Flaw.over_limits }
  village = parse(code)
  if flaw(village) is some(found) { fail found }
  if write(village) != code { fail Flaw.damaged }
  village
}

pub spec fn is_fit_to_send(village: Village) -> Bool {
  title_fault(village.title) is none
    and village.has_title()
    and village.is_playable()
    and 1 <= village.solution.size <= 30
    and village.is_solved()
}

// The limits come first, so that a long solution isn't played through.
pub fn flaw(village: Village) -> Flaw? {
  claim (result is none) == is_fit_to_send(village)

  if title_fault(village.title) is not none { return :over_limits }
  if not village.missing().is_empty() or village.solution.size > max_letters { return :over_limits }
  if village.solution.is_empty() or not village.is_solved() { return :unfinished }
  none
}

// The code for a village that's fit to send.
pub fn code_for(village: Village) -> Text? {
  claim (result is not none) == is_fit_to_send(village)
  claim if result is some(code) {
    read(code) returns opened and opened == Village { ..village, is_received: true }
  }

  if flaw(village) is not none { return none }
  code = write(village)
  opened = read(code) catch _ { panic("the page can read its own links") }
  if opened != (Village { ..village, is_received: true }) { panic("a link opens as its village") }
  code
}

fn write(village: Village) -> Text {
  sealed(body(village.title, village.design, village.solution))
}

fn body(title: Str, sketch: Sketch, solution: [Letter]) -> Text {
  parts: List<List<Int>> = [
    [sketch.post_office],
    sketch.map.map(patch => Int(patch)),
    sketch.showers.flat_map(shower => [shower.start, shower.length, Int(shower.wind)]),
    sketch.stock.map(word => Int(word)),
    sketch.wishes.flat_map(wish => [Int(wish.word), wish.plot]),
    solution.flat_map(letter => [Int(letter.word), letter.plot, Int(letter.waits)]),
    title_numbers(title),
  ]
  written = parts.map(part => part.map(number => digits[number..number + 1]).join(""))
  "{version}.{written.join(".")}"
}

// Each code point takes four digits. For the longest emoji, that's shorter than UTF-8 would be.
fn title_numbers(title: Str) -> List<Int> {
  var numbers = List<Int>()
  for character in title.chars {
    for place in reverse 0..4 { numbers.push(Int(character) / base.pow(place) % base) }
  }

  numbers
}

fn sealed(text: Str) -> Text { "{text}.{crc.crc32(0, text).hex(8)}" }

fn parse(code: Str) -> Village fails Flaw {
  (text, _) = code.cut_last('.')
  [mark, office, map, showers, stock, wishes, solution, title] =
    text.split('.').list() else fail Flaw.damaged
  if mark != version or sealed(text) != code { fail Flaw.damaged }
  [post_office] = items(office, 1, it => Plot.of(it[0])) else fail Flaw.over_limits
  patches = items(map, 1, it => Patch.all.get(it[0]))
  if patches.size != plot_count { fail Flaw.over_limits }
  sketch = Sketch {
    map: patches,
    post_office,
    showers: items(showers, 3, shower_from),
    stock: items(stock, 1, it => Word.all.get(it[0])),
    wishes: items(wishes, 2, wish_from),
  }

  Village {
    title: items(title, 4, character_from).join(""),
    design: Design.of(sketch) else fail Flaw.over_limits,
    solution: items(solution, 3, letter_from),
    is_received: true,
  }
}

// Reads a part whose items take `width` numbers each.
fn items<T: Owned>(part: Str, width: Int, item_from: fn([Int]) -> T?) -> List<T> fails Flaw {
  if part.size % width != 0 { fail Flaw.damaged }
  numbers: List<Int> = part.bytes.map(digit => digits.find(digit) else fail Flaw.damaged)
  var found = List<T>()
  for chunk in numbers.chunks(width) { found.push(item_from(chunk) else fail Flaw.over_limits) }
  found
}

fn shower_from(numbers: [Int]) -> Shower? {
  if not (1 <= numbers[1] <= columns) { return none }
  Shower { start: try Plot.of(numbers[0]), length: numbers[1], wind: try Wind.all.get(numbers[2]) }
}

fn wish_from(numbers: [Int]) -> Wish? {
  Wish { word: try Word.all.get(numbers[0]), plot: try Plot.of(numbers[1]) }
}

fn letter_from(numbers: [Int]) -> Letter? {
  Letter {
    word: try Word.all.get(numbers[0]),
    plot: try Plot.of(numbers[1]),
    waits: u32(numbers[2]),
  }
}

fn character_from(numbers: [Int]) -> Text? {
  var code_point = 0
  for number in numbers { code_point = code_point * base + number }
  "{try Char.of(u32(code_point))}"
}
