import ./cast { Rattle }

test "each tune has a pitch for each of its creature's notes, so the chords change together" {
  bus = each(Bus.school, :church, :tour)
  rattle = Rattle.all[each(0..8)]
  expect tune(bus, rattle.creature).all(phrase => phrase.size == rattle.rhythm(bus).onsets.size)
}

expect [0, 4, 8, 12, 16].map(number => pitch(:school, :bullfrog, number)) == [0, -3, -7, -5, 0]
expect tendril_pitch(0) == -12 and tendril_pitch(100) == 7

test "a creature has a different tune on each bus" {
  creature = Creature.all[each(0..8)]
  expect Set.of(Bus.all.map(bus => tune(bus, creature))).size == 3
}
