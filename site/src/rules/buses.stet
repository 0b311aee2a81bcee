// The buses in the field, in the order that they're offered, and how each one counts time.

pub table Bus | title: Str   | step_ms: Int | phrase_ms: Int {
  school      | "School bus" | 160          | 2560
  church      | "Church bus" | 170          | 3060
  tour        | "Tour bus"   | 150          | 2100
}

table steps_in_beats(bus: Bus) -> List<Int> {
  :school => [4, 4, 4, 4]
  :church => [3, 3, 3, 3, 3, 3]
  :tour   => [4, 4, 6]
}

pub fn Bus.beat_count(self) -> Int { steps_in_beats(self).size }

// When a beat starts in the phrase. The first is number 0.
pub fn Bus.beat_start(self, beat: Int) -> Int { steps_in_beats(self)[..beat].sum() * @step_ms }

// How many beats of the song have gone by, with a fraction for the one that's under way.
pub fn Bus.beats_by(self, time: Int) -> F64 {
  in_phrase = time.floor_mod(@phrase_ms)
  var beat = 0
  while @beat_start(beat + 1) <= in_phrase { beat += 1 }
  (start, end) = (@beat_start(beat), @beat_start(beat + 1))
  F64(time.floor_div(@phrase_ms) * @beat_count() + beat) + F64(in_phrase - start) / F64(end - start)
}
