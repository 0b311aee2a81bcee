import ../rules/score { all_voices }
import ./wave { sample_count }

test "each voice speaks within 10 ms, doesn't clip, and ends in silence" {
  sound = wave_of(all_voices[each(0..all_voices.size)])
  attack = Wave { samples: sound.samples[..sample_count(0.01)] }
  expect sound.samples.all(sample => sample.is_finite())
  expect 0.1 < sound.peak() < 1.0
  expect attack.peak() > 0.5 * sound.peak()
  expect sound.samples.last() == 0.0
}

test "the rattles are equally loud, and have faded by the next step of the quickest bus" {
  sound = wave_of(:rattle(Rattle.all[each(0..8)]))
  tail = sound.shaped(time => if time < 0.15 { 0.0 } else { 1.0 })
  expect sound.loudness().is_near(0.2, 0.001)
  expect tail.loudness() < 0.06
}

test "at its own pitch, no creature is louder than a rattle at the same volume" {
  expect wave_of(:creature(Creature.all[each(0..8)])).loudness() < 0.201
}
