// A note on the beat is free, one halfway between beats costs 1, and any other costs 3.
fn trickiness(rattle: Rattle) -> Int {
  rattle.rhythm(:school).onsets
    .sum(at => if at % 640 == 0 { 0 } else if at % 320 == 0 { 1 } else { 3 })
}

test "each rattle is quieter than the one before, and on the school bus it's trickier" {
  index = each(1..rattle_count)
  (before, after) = (Rattle.all[index - 1], Rattle.all[index])
  expect after.loudness < before.loudness
  expect trickiness(after) > trickiness(before)
}

test "each rattle fills one phrase, and has a creature of its own" {
  (bus, steps) = each((Bus.school, 16), (:church, 18), (:tour, 14))
  expect Rattle.all.all(rattle => grid_of(bus, rattle).size == steps)
  expect bus.phrase_ms == steps * bus.step_ms
  expect Rattle.all.map(rattle => rattle.creature) == Creature.all
}

fn steps_on(bus: Bus) -> List<List<Int>> {
  Rattle.all.map(rattle => rattle.rhythm(bus).onsets.map(onset => onset / bus.step_ms))
}

test "the church bus is a swung waltz" {
  expect Rattle.mirror.rhythm(:church).onsets == [0, 1020, 1530, 2550]
  expect steps_on(:church) == [
    [0, 6, 9, 15],
    [3, 6, 12, 15],
    [0, 3, 5, 9, 12],
    [0, 2, 6, 9, 14],
    [0, 5, 8, 12, 14],
    [2, 5, 11, 14, 17],
    [0, 2, 3, 8, 11, 14],
    [0, 2, 5, 6, 11, 14, 17],
  ]
}

test "the tour bus is in seven" {
  expect Rattle.mirror.rhythm(:tour).onsets == [0, 600, 1200]
  expect steps_on(:tour) == [
    [0, 4, 8],
    [4, 10, 12],
    [2, 6, 10, 12],
    [0, 3, 6, 8],
    [0, 2, 5, 7, 12],
    [1, 4, 6, 11, 13],
    [0, 3, 4, 9, 10, 12],
    [0, 2, 3, 5, 9, 10, 13],
  ]
}
