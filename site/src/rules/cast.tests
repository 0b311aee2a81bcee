// A note on the beat is free, one halfway between beats costs 1, and any other costs 3.
fn trickiness(rattle: Rattle) -> Int {
  rattle.rhythm().onsets.sum(at => if at % 640 == 0 { 0 } else if at % 320 == 0 { 1 } else { 3 })
}

test "each rattle is quieter and trickier than the one before" {
  index = each(1..rattle_count)
  (before, after) = (Rattle.all[index - 1], Rattle.all[index])
  expect after.loudness < before.loudness
  expect trickiness(after) > trickiness(before)
}

test "each rattle fills one phrase, and has a creature of its own" {
  expect Rattle.all.all(rattle => rattle.grid.size == 16)
  expect Rattle.all.map(rattle => rattle.creature) == Creature.all
}
