// These two notes are a step apart, so their windows overlap.
const flam = Rhythm.from_grid(:school, "xx..............")

test "a take has one hit within 120 ms of each note" {
  expect is_take_of(Rhythm { bus: :school, onsets: [-120, 280] }, flam)
  expect not is_take_of(Rhythm { bus: :school, onsets: [-121, 160] }, flam)
  expect not is_take_of(Rhythm { bus: :school, onsets: [0, 281] }, flam)
  expect not is_take_of(Rhythm { bus: :school, onsets: [0] }, flam)
  expect not is_take_of(Rhythm { bus: :school, onsets: [0, 160, 160] }, flam)
}

test "hits still make a take if the clock stepped back between them" {
  var tendril = Tendril(flam, 0)
  for at in [0, 160, 2560, 2720, 5120, 5280, 7680 + 120, 7840 - 120] {
    if not tendril.has_held_a_phrase() { _ = tendril.tap(at) }
  }

  expect tendril.has_held_a_phrase() and take_from(tendril).onsets == [40, 120]
}

test "a late hit on a phrase's last step isn't taken for an early downbeat" {
  (from, lates) = each((0, [-70, 0, 105]), (600, [0, 105, -70]), (1950, [105, -70, 0]))
  var tendril = Tendril(Rhythm.from_grid(:tour, "x...x........x"), from)
  for tap in 0..12 {
    if not tendril.has_held_a_phrase() { _ = tendril.tap(tendril.due + lates[tap % 3]) }
  }

  expect tendril.has_held_a_phrase() and take_from(tendril).onsets == [-70, 600, 2055]
}
