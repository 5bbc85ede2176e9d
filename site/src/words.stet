// The illustrated vocabulary, and what a soaking does to a word.

// How a tile joins the landscape, and whether the carrier can walk on it.
pub type Kind = way | covered_way | crossing | water | landmark

// Every case has a drawing. A word that isn't stocked can only be had by accident.
pub table Word | kind: Kind   | is_stocked: Bool | caption: Str {
  lane         | :way         | true             | "The carrier walks on these."
  arcade       | :covered_way | true             | "A covered lane. No rain gets in."
  plane        | :landmark    | true             | "Grounded by the weather."
  bridge       | :crossing    | true             | "Takes the carrier over water."
  ridge        | :landmark    | false            | "Fine views, but no way across."
  bride        | :landmark    | false            | "Rain on the day is said to be lucky."
  ride         | :landmark    | false            | "You can see the next shower from the top."
  stream       | :water       | true             | "Joins any water that it touches."
  steam        | :water       | false            | "The village has a hot spring now."
  team         | :landmark    | false            | "Their match was rained off."
  stem         | :landmark    | false            | "Nobody knows what's at the top."
  tea          | :landmark    | false            | "Three soakings make a proper brew."
  beacon       | :landmark    | true             | "Keeps ships off the allotments."
  bacon        | :landmark    | false            | "Also guides sailors home."
  house        | :landmark    | true             | "Two up, two down, and dry."
  hose         | :landmark    | false            | "As if more water were needed."
  maize        | :landmark    | true             | "Grows in tidy rows."
  maze         | :landmark    | false            | "The farmer is still in there."
  stable       | :landmark    | true             | "Room for one horse."
  table        | :landmark    | false            | "Laid for a picnic."
  tale         | :landmark    | false            | "It grows in the telling."
  ale          | :landmark    | false            | "Mostly rainwater."
  pine         | :landmark    | true             | "Green in all weathers."
  pie          | :landmark    | false            | "Feeds the parish for a week."
  pin          | :landmark    | false            | "You are here."
  larch        | :landmark    | true             | "Turns gold in autumn."
  arch         | :covered_way | false            | "A covered lane, roofed with roses."
  arc          | :landmark    | false            | "What two soakings and some sun will do."
  brook        | :water       | true             | "It babbles."
  rook         | :landmark    | false            | "Only moves in straight lines."
  book         | :landmark    | false            | "The library has just the one."
  dragoon      | :landmark    | true             | "On guard, and a little damp."
  dragon       | :landmark    | false            | "Nobody ordered this. Everybody loves it."
  hedge        | :landmark    | true             | "Good for closing a lane."
  edge         | :landmark    | false            | "The world stops here."
  marsh        | :water       | true             | "Can't get any wetter."
  mars         | :landmark    | false            | "So there is water on it."
  stair        | :landmark    | true             | "Goes up, and that's all."
  star         | :landmark    | false            | "Tethered, so that it stays."
  boat         | :water       | true             | "Comes with its own water."
  oat          | :landmark    | false            | "Just the one, but a big one."
  boa          | :landmark    | false            | "Very fond of hugs."
  wheel        | :water       | true             | "Turns while the river runs."
  heel         | :landmark    | false            | "A giant left at midnight."
  eel          | :water       | false            | "Delighted with the weather."
  crowd        | :landmark    | true             | "They came to watch the builder."
  crow         | :landmark    | false            | "Knows a shorter route."
  cow          | :landmark    | false            | "Said that it would rain."
  bush         | :landmark    | true             | "Not to be beaten about."
  bus          | :landmark    | false            | "Two more will be along shortly."
}

pub fn Word.suits_water(self) -> Bool {
  claim result == (self is :bridge | :stream | :steam | :brook | :marsh | :boat | :wheel | :eel)

  @kind is :water | :crossing
}

// Rain from the west strikes the start of a word first, and rain from the east strikes its end.
pub type Wind = west | east

// The letter at `position` has run, and `word` is what's left.
pub data Smudge { position: Size, word: Word }

// The word that's left without the letter at `position`, if that's in the vocabulary.
pub fn Word.without(self, position: Size) -> Word? {
  require position < @name.size
  claim every shorter: Word { (result == shorter) == lacks_letter(self, shorter, position) }

  Word.from_name("{@name[..position]}{@name[position + 1..]}")
}

// A soaking takes the letter nearest the wind that leaves a word. If none does, the ink holds.
pub fn Word.smudge(self, wind: Wind) -> Smudge? {
  claim (result is none) == every position in 0..@name.size { @without(position) is none }
  claim if result is some(smudge) {
    smudge.position < @name.size and @without(smudge.position) == smudge.word
  }

  claim if result is some(smudge) {
    every other in 0..@name.size {
      if @without(other) is not none {
        if wind == :west { smudge.position <= other } else { smudge.position >= other }
      }
    }
  }

  var found: Smudge? = none
  for position in 0..@name.size {
    word = @without(position) else continue
    found = Smudge { position, word }
    if wind == :west { break }
  }

  found
}

pub fn Word.soaked(self, wind: Wind) -> Word {
  claim if @smudge(wind) is some(smudge) { result == smudge.word } else { result == self }

  @smudge(wind)?.word else self
}

// Whether `shorter` is spelled as `longer` is, but for the one letter at `position`.
pub fn lacks_letter(longer: Word, shorter: Word, position: Int) -> Bool {
  (long, short) = (longer.name, shorter.name)
  short.size == long.size - 1
    and 0 <= position < long.size
    and long.bytes[..position] == short.bytes[..position]
    and long.bytes[position + 1..] == short.bytes[position..]
}

// A soaking removes exactly one letter, and leaves a word of the vocabulary.
claim every word: Word {
  every wind: Wind {
    if word.smudge(wind) is some(smudge) { lacks_letter(word, smudge.word, smudge.position) }
  }
}
