import ./cast { Rattle }

test "each tune has a pitch for each of its creature's notes, so the chords change together" {
  rattle = Rattle.all[each(0..8)]
  expect tune(rattle.creature).all(phrase => phrase.size == rattle.rhythm(:school).onsets.size)
}

expect [0, 4, 8, 12, 16].map(number => pitch(:bullfrog, number)) == [0, -3, -7, -5, 0]
expect tendril_pitch(0) == -12 and tendril_pitch(100) == 7
