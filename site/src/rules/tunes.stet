// The player gives the creatures their timing, and this gives them their pitches. The band goes
// round C, A minor, F and G, with a phrase for each chord.
import ./cast { Creature }

// Each tune is in semitones from the creature's own C, with a row for each phrase.
table tune(creature: Creature) -> List<List<Int>> {
  :bullfrog      => [[0, 0, 4, -1], [-3, -3, 0, -5], [-7, -7, -3, 0], [-5, -5, -3, -1]]
  :katydid       => [[0, 2, 0]]
  :field_cricket => [[-5, -5, -5, -3], [-3, -3, -3, 0], [-3, -3, -3, 0], [-5, -5, -3, -1]]
  :green_frog    => [[0, 4, 7, 4, 2], [-3, 0, 4, 0, -1], [-3, 0, 5, 4, 0], [-1, 2, 7, 5, 2]]
  :cricket_frog  => [[0, 0, 0, -5, -5], [0, 0, 0, -3, -3], [0, 0, 0, -3, -3], [2, 2, 2, -5, -5]]
  :barking_frog  => [[0, 0, 0, -5, 0], [-3, -3, -3, 0, -3], [-7, -7, 0, 0, -7], [-5, -5, -5, 2, -5]]
  :tree_cricket  => [[4, 4, 7, 4, 0, 4], [4, 4, 9, 4, 0, 4], [5, 5, 9, 5, 0, 5], [2, 2, 7, 2, -1, 2]]
  :spring_peeper => [
    [-5, -3, 0, 4, 2, 0, 2],
    [4, 2, 0, -3, -3, 0, -5],
    [-3, 0, 2, 5, 4, 2, 0],
    [2, 4, 2, -1, -5, -3, -1],
  ]
}

pub fn pitch(creature: Creature, note_number: Int) -> Int {
  pitches = tune(creature).flat_map(phrase => phrase)
  pitches[note_number.floor_mod(pitches.size)]
}

const pentatonic = [-12, -10, -8, -5, -3, 0, 2, 4, 7]

// A tendril twangs higher as it tightens. Its grip is a percentage.
pub fn tendril_pitch(grip: Int) -> Int { pentatonic[grip * (pentatonic.size - 1) / 100] }
