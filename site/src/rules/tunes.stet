// The player gives the creatures their timing, and this gives them their pitches. Each bus's band
// goes round four chords, with a phrase for each.
import ./buses { Bus }
import ./cast { Creature }

// Each tune is in semitones from the creature's own C, with a row for each phrase.
fn tune(bus: Bus, creature: Creature) -> List<List<Int>> {
  match bus {
    :school => school_tune(creature)
    :church => church_tune(creature)
    :tour => tour_tune(creature)
  }
}

// This is doo-wop: C, A minor, F and G.
table school_tune(creature: Creature) -> List<List<Int>> {
  :bullfrog      => [[0, 0, 4, -1], [-3, -3, 0, -5], [-7, -7, -3, 0], [-5, -5, -3, -1]]
  :katydid       => [[0, 2, 0]]
  :field_cricket => [[-5, -5, -5, -3], [-3, -3, -3, 0], [-3, -3, -3, 0], [-5, -5, -3, -1]]
  :green_frog    => [[0, 4, 7, 4, 2], [-3, 0, 4, 0, -1], [-3, 0, 5, 4, 0], [-1, 2, 7, 5, 2]]
  :cricket_frog  => [[0, 0, 0, -5, -5], [0, 0, 0, -3, -3], [0, 0, 0, -3, -3], [2, 2, 2, -5, -5]]
  :barking_frog  => [[0, 0, 0, -5, 0], [-3, -3, -3, 0, -3], [-7, -7, 0, 0, -7], [-5, -5, -5, 2, -5]]
  :tree_cricket  => [[4, 4, 7, 4, 0, 4], [4, 4, 9, 4, 0, 4], [5, 5, 9, 5, 0, 5], [2, 2, 7, 2, -1, 2]]
  :spring_peeper => [
    [-5, -3, 0, 4, 2, 0, 2],
    [4, 2, 0, -3, -3, 0, -5],
    [-3, 0, 2, 5, 4, 2, 0],
    [2, 4, 2, -1, -5, -3, -1],
  ]
}

// This is a hymn: F, C, G and home to C.
table church_tune(creature: Creature) -> List<List<Int>> {
  :bullfrog      => [[-7, -3, 0, -3], [0, 4, -5, 0], [-5, -1, 2, -1], [0, -5, 0, -5]]
  :katydid       => [[2, 0, 2, 0]]
  :field_cricket => [[-3, 0, -3, 0, -3], [-5, 0, -5, 0, -5], [-5, -1, -5, -1, -5], [-5, -5, -3, 0, 0]]
  :green_frog    => [[-3, 0, 2, 5, 0], [0, 4, 5, 7, 4], [-1, 2, 4, 7, 2], [4, 2, 0, -5, 0]]
  :cricket_frog  => [[0, -3, -3, 0, 0], [0, -5, -5, 0, 0], [2, -5, -5, 2, 2], [0, -5, -5, 0, 0]]
  :barking_frog  => [[-7, -7, 0, -7, -7], [0, 0, -5, 0, 0], [-5, -5, 2, -5, -5], [0, 0, -5, 0, 0]]
  :tree_cricket  => [[5, 7, 9, 5, 0, 5], [4, 5, 7, 4, 0, 4], [2, 4, 7, 2, -1, 2], [4, 2, 0, 4, 7, 4]]
  :spring_peeper => [
    [0, 2, 5, 5, 2, 0, -3],
    [-5, -3, 0, 0, 4, 2, 0],
    [2, 4, 2, -1, -5, -3, -1],
    [0, 2, 4, 0, -3, -5, -5],
  ]
}

// This is a minor-key riff: A minor, G, D minor and E minor.
table tour_tune(creature: Creature) -> List<List<Int>> {
  :bullfrog      => [[-3, -3, 0], [-5, -5, -1], [2, 2, -3], [4, -1, -5]]
  :katydid       => [[0, 3, 3]]
  :field_cricket => [[-3, -3, 0, -3], [-5, -5, -1, -5], [-7, -7, -3, -7], [-5, -5, -1, -1]]
  :green_frog    => [[-3, 4, 2, 0], [-5, 2, 0, -1], [2, 5, 4, 2], [4, 7, 2, -1]]
  :cricket_frog  => [[0, 0, -3, -3, 0], [-1, -1, -5, -5, -1], [2, 2, -3, -3, 2], [-1, -1, -5, -5, -1]]
  :barking_frog  => [[-3, -3, 0, -3, -3], [-5, -5, 2, -5, -5], [2, 2, -3, 2, 2], [4, 4, 2, -8, -8]]
  :tree_cricket  => [[9, 7, 9, 4, 2, 4], [7, 4, 7, 2, 0, 2], [5, 4, 5, 9, 7, 5], [4, 2, 4, 7, 4, -1]]
  :spring_peeper => [
    [-3, 0, 2, 4, 2, 0, -3],
    [-5, -1, 0, 2, 0, -1, -5],
    [-3, 2, 4, 5, 4, 2, -3],
    [4, 2, -1, -5, -3, -1, -1],
  ]
}

pub fn pitch(bus: Bus, creature: Creature, note_number: Int) -> Int {
  pitches = tune(bus, creature).flat_map(phrase => phrase)
  pitches[note_number.floor_mod(pitches.size)]
}

const pentatonic = [-12, -10, -8, -5, -3, 0, 2, 4, 7]

// A tendril twangs higher as it tightens. Its grip is a percentage.
pub fn tendril_pitch(grip: Int) -> Int { pentatonic[grip * (pentatonic.size - 1) / 100] }
