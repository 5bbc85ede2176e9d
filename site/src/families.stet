// How the album arranges the vocabulary: each stocked word, with all that the rain can make of it.
import ./wording { capitals }
import ./words { Wind, Word }

// The words that one soaking can make of this one. The album draws an arrow to each.
pub fn children(parent: Word) -> List<Word> {
  Word.all.filter(child => not winds_between(parent, child).is_empty())
}

fn winds_between(parent: Word, child: Word) -> List<Wind> {
  Wind.all.filter(wind => parent.smudge(wind)?.word == child)
}

// The wind of the showers that soak one word into the other, or none if either kind does.
pub fn only_wind(parent: Word, child: Word) -> Wind? {
  if winds_between(parent, child) is [wind] { wind } else { none }
}

pub table shower_name(only_wind: Wind?) -> Str {
  some(:west) => "a blue shower"
  some(:east) => "a purple shower"
  none        => "any shower"
}

// How to get a word. It doesn't name a parent that the player hasn't found yet.
pub fn recipe(word: Word, is_known: fn(Word) -> Bool) -> Text {
  if word.is_stocked { return "This one can be ordered." }
  parents = Word.all.filter(parent => not winds_between(parent, word).is_empty())
  parent =
    parents.first_where(is_known) else return "It comes from a word that you haven't found yet."

  "Soak {capitals(parent)} in {shower_name(only_wind(parent, word))}."
}

expect children(:stream) == [:steam] and children(:steam) == [:team, :stem]
expect children(:team) == [:tea] and children(:stem) == []
expect children(:bridge) == [:ridge, :bride]
expect children(:ridge) == [:ride] and children(:bride) == [:ride]
expect recipe(:pin, _ => true) == "Soak PINE in a purple shower."
expect recipe(:tea, _ => true) == "Soak TEAM in any shower."
expect recipe(:tea, word => word.is_stocked) == "It comes from a word that you haven't found yet."
