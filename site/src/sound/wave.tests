fn upward_crossings(wave: Wave) -> Int {
  var count = 0
  for at in 1..wave.samples.size {
    if wave.samples[at - 1] <= 0.0 and wave.samples[at] > 0.0 { count += 1 }
  }

  count
}

expect upward_crossings(tone(0.5, [1.0], _ => 440.0)) == 220

test "a resonance passes its own frequency, and little of a distant one" {
  note = tone(0.2, [1.0], _ => 1000.0)
  expect note.resonating(1000.0, 5.0).loudness().is_near(0.707, 0.01)
  expect note.resonating(4000.0, 5.0).loudness() < 0.05
}

test "a layer is scaled, and may run on past the end" {
  layered = Wave { samples: [2.0, 0.0] }.plus(Wave { samples: [0.0, 8.0, -4.0] }, 0.5)
  expect layered.samples == [2.0, 1.0, -0.5]
}
