test "the brief's three accidents happen" {
  expect Word.bridge.smudge(:west) == Smudge { position: 0, word: :ridge }
  expect Word.stream.smudge(:west) == Smudge { position: 2, word: :steam }
  expect Word.beacon.smudge(:west) == Smudge { position: 1, word: :bacon }
}

test "where two letters could go, the wind decides" {
  expect Word.bridge.soaked(:east) == :bride
  expect Word.pine.soaked(:west) == :pie and Word.pine.soaked(:east) == :pin
  expect Word.steam.soaked(:west) == :team and Word.steam.soaked(:east) == :stem
}

test "the ink holds if no shorter word is in the vocabulary" (wind: Wind) {
  expect Word.lane.smudge(wind) is none
  expect Word.bacon.soaked(wind) == :bacon
}

test "of a double letter, only one goes" {
  expect Word.dragoon.smudge(:west) == Smudge { position: 4, word: :dragon }
  expect Word.dragoon.smudge(:east) == Smudge { position: 5, word: :dragon }
}

test "every way of dropping one letter to make another word is found" {
  for longer in Word.all {
    for shorter in Word.all {
      for position in 0..longer.name.size {
        expect lacks_letter(longer, shorter, position) == (longer.without(position) == shorter)
      }
    }
  }
}

test "every word that isn't stocked is what the rain makes of another" {
  for word in Word.all.filter(word => not word.is_stocked) {
    expect Word.all.any(longer => Wind.all.any(wind => longer.smudge(wind)?.word == word))
  }
}
