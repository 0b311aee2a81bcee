expect Bus.all.all(bus => bus.beat_start(bus.beat_count()) == bus.phrase_ms)

test "beats are counted evenly, but for the tour bus's long one" {
  expect [-320, 640, 2880].map(time => Bus.school.beats_by(time)) == [-0.5, 1.0, 4.5]
  expect [-255, 510, 3315].map(time => Bus.church.beats_by(time)) == [-0.5, 1.0, 6.5]
  expect [-450, 600, 1200, 1650, 2400].map(time => Bus.tour.beats_by(time))
    == [-0.5, 1.0, 2.0, 2.5, 3.5]
}
