// A count-in is the phrase before the note that's due. The rattle plays it to give the player the
// beat, even if it's been silenced, and taps are free. Times are on the song's clock.
import ./tendril { Tendril, window_ms }

pub type CountIn {
  // It's over when the note that it leads to can be hit.
  pub readonly judged_from: Int = 0,
  // A tight rattle's fader starts to close at this time.
  fades_from: Int = 0,
  // Its last note, until that's been tapped.
  last_free_note: Int? = none,
}
  claim @fades_from <= @judged_from

// One that's over before the song starts.
pub fn CountIn.new() -> CountIn { CountIn {} }

pub fn CountIn.leading_to(tendril: Tendril) -> CountIn {
  judged_from = tendril.due - window_ms
  last_note = tendril.rhythm.previous_note(tendril.due)
  last_step = tendril.due - tendril.rhythm.bus.step_ms

  // The fader closes during the last step. If there's a note on that step, it waits as long as it
  // can, or the band would be louder than what's left of the note.
  fades_from = if last_note == last_step { judged_from } else { last_step + 1 }
  CountIn { judged_from, fades_from, last_free_note: last_note }
}

// When a count-in starts, if it leads to the note that's due on this tendril.
pub fn count_in_start(tendril: Tendril) -> Int { tendril.due - tendril.rhythm.bus.phrase_ms }

// The first of its notes at or after `from`, if it has any left.
pub fn CountIn.next_note(self, tendril: Tendril, from: Int) -> Int? {
  note = tendril.rhythm.next_note(max(count_in_start(tendril), from))
  if @lasts_past(note) { note } else { none }
}

pub fn CountIn.lasts_past(self, time: Int) -> Bool { time < @judged_from }

pub fn CountIn.keeps_rattle_up(self, time: Int) -> Bool { time < @fades_from }

// Returns true if the tap is free, and so isn't to be judged.
pub fn CountIn.takes_tap(edit self, at: Int) -> Bool {
  // As in the game, a tap that's near two notes is for the earlier one, if that's still to be
  // played.
  if @last_free_note is some(note) and (at - note).abs() <= window_ms {
    @last_free_note = none
    return true
  }

  @lasts_past(at)
}
