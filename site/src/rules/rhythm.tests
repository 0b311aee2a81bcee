const tresillo = Rhythm.from_grid(:school, "x..x..x.........")

expect tresillo.onsets == [0, 480, 960]
expect [0, 479, 480, -1].map(now => tresillo.since_note(now)) == [0, 479, 0, 1599]
expect [2559, 2560, -1].map(time => phrase_start(:school, time)) == [0, 2560, -2560]
expect Bus.all.map(bus => phrase_start(bus, 6200)) == [5120, 6120, 4200]

test "the next note may be now, or in the next phrase" {
  expect tresillo.next_note(480) == 480
  expect tresillo.next_note(481) == 960
  expect tresillo.next_note(961) == 2560
}

test "a note that's early for the downbeat sounds at the end of the phrase before" {
  eager = Rhythm { bus: :school, onsets: [-30, 650] }
  expect eager.notes_between(2000, 3300)
    == [Note { at: 2530, number: 2 }, Note { at: 3210, number: 3 }]
}

test "a rhythm is still in place after a day" {
  day = 33_750 * 2560
  expect tresillo.notes_between(day, day + 2560).map(note => note.at - day) == [0, 480, 960]
}

test "however time is cut up, each note comes once" (lengths: List<u8>) {
  var from = 0, times = List<Int>()
  for length in lengths {
    to = from + Int(length) * 10
    times.append(tresillo.notes_between(from, to).map(note => note.at))
    from = to
  }

  var expected = List<Int>()
  for time in 0..from by 160 {
    if time % 2560 is 0 | 480 | 960 { expected.push(time) }
  }

  expect times.sorted() == expected
}
