import ./delivery { Stop }

test "each loss is traced back to its place in the word that was posted" {
  delivery = Delivery {
    stops: [
      Stop { plot: 0, soaking: none, word: :stream },
      Stop { plot: 1, soaking: :west, word: :steam },
      Stop { plot: 10, soaking: :east, word: :stem },
      Stop { plot: 11, soaking: :east, word: :stem },
    ],
  }

  expect marks_after(delivery, 1).map(mark => mark.washed_by)
    == [none, none, :west, none, none, none]
  expect marks_after(delivery, 3).map(mark => mark.washed_by)
    == [none, none, :west, none, :east, none]
  expect account(delivery) == "The rain will take R at B1, A at B2."
}

test "a soaking that takes nothing is still mentioned" {
  stops = [
    Stop { plot: 0, soaking: none, word: :lane },
    Stop { plot: 1, soaking: :west, word: :lane },
  ]
  expect account(Delivery { stops }) == "It will get wet, but the ink will hold."
}
