// A village that a player has made, or has been sent.
import unicode
import ./design { Design, Edit }
import ./grid { Plot, columns }
import ./journal { Letter, is_solution, without_laps }
import ./level { Level, is_same_puzzle }
import ./words { Word }

// `solution` is the maker's shortest finish, and is empty until there's been one.
pub data Village {
  title: Text,
  design: Design,
  solution: List<Letter> = [],
  is_received: Bool = false,
}

pub const max_title_characters = 40

// One character can be any number of code points, and the title has to fit in a link. The longest
// emoji have ten.
pub const max_title_code_points = max_title_characters * 10

pub table TitleFault | reason: Str {
  too_long           | "A title can have at most 40 characters."
  too_many_marks     | "That title has too many accents and marks to fit in a link."
}

pub fn title_fault(title: Str) -> TitleFault? {
  claim (result is none) == (unicode.grapheme_count(title) <= 40 and title.char_count() <= 400)

  if unicode.grapheme_count(title) > max_title_characters { return :too_long }
  if title.char_count() > max_title_code_points { return :too_many_marks }
  none
}

pub fn Village.has_title(self) -> Bool { not unicode.trim_where(@title, is_blank).is_empty() }

// Spaces, control characters and characters of zero width.
fn is_blank(character: Char) -> Bool {
  character.is_space()
    or unicode.is_default_ignorable(character)
    or character is '\u{0}'..='\u{1F}' | '\u{7F}'..='\u{9F}'
    // Unicode doesn't list the blank Braille pattern or these marks of format, but they show
    // nothing.
    or character is '\u{2800}' | '\u{FFF9}'..='\u{FFFC}' | '\u{13430}'..='\u{1343F}'
}

// What a village has to have before it's played or sent.
pub table Essential | phrase: Str {
  title             | "a title"
  stamp             | "a stamp"
  blueprint         | "a blueprint"
}

pub fn Village.missing(self) -> List<Essential> {
  Essential.all.filter(essential => match essential {
    :title => not @has_title()
    :stamp => @design.stock.is_empty()
    :blueprint => @design.wishes.is_empty()
  })
}

// An earlier release let a village be received with a blank title, which its player can't change.
// So that alone is excused, and only for playing.
pub fn Village.is_playable(self) -> Bool {
  claim result
    == ((@has_title() or @is_received) and @design.stock.size > 0 and @design.wishes.size > 0)

  @missing().all(essential => essential == :title and @is_received)
}

// Whoever opens a link may never have seen the game.
const received_brief = "Post words to build the blueprints. The builder makes whatever arrives. "
  + "Rain washes letters off, so it can pay to wait."

// The village as it's played, with its progress filed under `id`.
pub fn Village.level(self, id: Str) -> Level {
  // So no village that a link or a save can hold breaks what a level has to be.
  claim never panics
  claim result.id == id and result.title == @title and result.hint is none
  claim result.land == @design.land() and result.showers == @design.showers
  claim result.stock == @design.stock and result.wishes == @design.wishes
  claim @solution.is_empty() or result.par == @solution.size

  Level {
    id,
    title: @title,
    brief: if @is_received { received_brief } else { "" },
    hint: none,
    land: @design.land(),
    showers: @design.showers,
    stock: @design.stock,
    wishes: @design.wishes,
    par: if @solution.is_empty() { none } else { @solution.size },
  }
}

// The village as a level to try letters on. No progress is filed for a trial, so it needs no id.
pub fn Village.puzzle(self) -> Level { @level("") }

// A solution has no whole laps of waiting, so that it's short however long the maker waited.
pub fn Village.is_solved(self) -> Bool {
  @solution.all(letter => letter.waits < columns) and is_solution(@puzzle(), @solution)
}

// Keeps a finish if it's the maker's shortest. The letters are tried on this very design, so ones
// that finished it before an edit don't count.
pub fn Village.record(edit self, letters: [Letter]) {
  spec offered = Village { ..old self, solution: without_laps(letters) }
  claim is_same_or_bettered(old self, self)
  claim @is_received or not offered.is_solved() or (@is_solved() and @solution.size <= letters.size)

  if @is_received or (@is_solved() and @solution.size <= letters.size) { return }
  bettered = Village { ..self, solution: without_laps(letters) }
  if bettered.is_solved() { self = bettered }
}

// Play changes nothing but the solution of a maker's own village, and only for a shorter one.
pub spec fn is_same_or_bettered(before: Village, after: Village) -> Bool {
  after == before
    or (not before.is_received
      and after == Village { ..before, solution: after.solution }
      and after.is_solved()
      and (not before.is_solved() or after.solution.size < before.solution.size))
}

pub proof fn decorating_keeps_the_puzzle(
  was: Village,
  change: Edit,
  album: [Word],
  plot: Plot,
  now: Village,
  id: Str,
) {
  require design.decorated_plot(was.design, change) == plot and now.design != was.design
  require design.edited(was.design, change, album) returns next and next == now.design
  claim is_same_puzzle(was.level(id), plot, now.level(id))
  claim is_same_puzzle(was.puzzle(), plot, now.puzzle())
}
