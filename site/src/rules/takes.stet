// A take is one phrase of a rattle's rhythm as the player tapped it, which a creature then sings.
import ./buses { Bus }
import ./rhythm { Rhythm, phrase_start }
import ./tendril { Tendril, window_ms }

// A take has a hit for each of the rhythm's notes, and nothing else.
pub fn is_take_of(song: Rhythm, rhythm: Rhythm) -> Bool {
  if song.bus != rhythm.bus or song.onsets.size != rhythm.onsets.size { return false }
  for index, note in rhythm.onsets {
    if not (note - window_ms <= song.onsets[index] <= note + window_ms) { return false }
  }

  true
}

pub fn take_from(tendril: Tendril) -> Rhythm {
  proved require tendril.has_held_a_phrase()
  claim is_take_of(result, tendril.rhythm)
  claim repeats_taps(result, tendril.held)

  // The held phrase may have begun on any note. Turned to begin on the first, it lines up with
  // them.
  (bus, notes) = (tendril.rhythm.bus, tendril.rhythm.onsets)
  first = notes.size - tendril.rhythm.place_of(tendril.due)
  hits = tendril.held[first..] + tendril.held[..first]
  onsets = List.filled_by(notes.size, index => onset_of(bus, hits[index], notes[index]))
  spec by_note = onsets

  // Each hit is near its own note, and sorting keeps that so.
  prove every index in 0..notes.size { (by_note[index] - notes[index]).abs() <= 120 }
  sorted = onsets.sorted()
  prove every index in 0..notes.size { (sorted[index] - notes[index]).abs() <= 120 } by {
    sorting_keeps_hits(by_note, sorted, notes, index)
  }

  song = Rhythm { bus, onsets: sorted }
  proof moving_by_phrases_keeps_taps(song, by_note, hits, tendril.held)
  song
}

// A hit's distance from the start of its own note's phrase. That's negative if it's early for the
// downbeat, and a late hit on the very last step isn't taken for one of those.
pub fn onset_of(bus: Bus, hit: Int, note_onset: Int) -> Int {
  hit - phrase_start(bus, hit - note_onset + window_ms)
}

// The song sounds a whole number of phrases from each tap, and at no other time.
pub spec fn repeats_taps(song: Rhythm, taps: [Int]) -> Bool {
  every time: Int {
    song.sounds_at(time) == (any tap in taps { (time - tap).floor_mod(song.bus.phrase_ms) == 0 })
  }
}

// Two notes may be so close that their hits swap places, but then each is near the other's note
// too.
proof fn sorting_keeps_hits(hits: [Int], sorted: [Int], notes: [Int], index: Int) {
  require hits.size == notes.size and is_permutation(hits, sorted) and 0 <= index < notes.size
  require every at in 0..notes.size { (hits[at] - notes[at]).abs() <= 120 }
  require every at in 0..index { notes[at] <= notes[index] and sorted[at] <= sorted[index] }
  require every at in index..notes.size {
    notes[at] >= notes[index] and sorted[at] >= sorted[index]
  }

  claim (sorted[index] - notes[index]).abs() <= 120

  (earliest, latest) = (notes[index] - 120, notes[index] + 120)
  prove hits[..index + 1].count(hit => hit <= latest) == index + 1
  prove sorted.count(hit => hit <= latest) > index
  prove sorted[index..].count(hit => hit <= latest) > 0
  prove hits[index..].count(hit => hit >= earliest) == notes.size - index
  prove sorted.count(hit => hit >= earliest) >= notes.size - index
  prove sorted[..index + 1].count(hit => hit >= earliest) > 0
}

proof fn moving_by_phrases_keeps_taps(song: Rhythm, onsets: [Int], hits: [Int], taps: [Int]) {
  require is_permutation(onsets, song.onsets)
    and is_permutation(hits, taps)
    and hits.size == onsets.size
  require every at in 0..hits.size { (hits[at] - onsets[at]).floor_mod(song.bus.phrase_ms) == 0 }
  claim repeats_taps(song, taps)

  phrase = song.bus.phrase_ms
  prove every time: Int {
    song.sounds_at(time) == (any tap in taps { (time - tap).floor_mod(phrase) == 0 })
  } by {
    prove every at in 0..hits.size {
      ((time - hits[at]).floor_mod(phrase) == 0) == ((time - onsets[at]).floor_mod(phrase) == 0)
    }
  }
}
