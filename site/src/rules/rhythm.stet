// A rhythm is a phrase of notes that repeats for ever. Every time in the rules is a whole number of
// milliseconds on the song's clock, so there's no rounding that could build up into drift.
import ./buses { Bus }

// Each onset is a note's distance from the start of the bus's phrase.
pub data Rhythm { bus: Bus, onsets: List<Int> } where onsets.size > 0

// One sounding of a note. Its number counts the rhythm's notes from the start of the song.
pub data Note { at: Int, number: Int }

// Reads a drummer's grid such as "x..x..x.", which has a character for each step.
pub fn Rhythm.from_grid(bus: Bus, grid: Str) -> Rhythm {
  var onsets = List<Int>()
  for step, mark in grid.bytes {
    if mark == 'x' { onsets.push(step * bus.step_ms) }
  }

  Rhythm { bus, onsets }
}

// The claims about judging taps and about playing sounds are both written in terms of this.
pub spec fn Rhythm.sounds_at(self, time: Int) -> Bool {
  any onset in @onsets { (time - onset).floor_mod(@bus.phrase_ms) == 0 }
}

// How many notes sound from `from` up to, but not including, `to`.
pub spec fn Rhythm.note_count(self, from: Int, to: Int) -> Int {
  range_list(from, to).count(time => @sounds_at(time))
}

pub spec fn Rhythm.is_first_note(self, note: Int, from: Int) -> Bool {
  from <= note and @sounds_at(note) and every time in from..note { not @sounds_at(time) }
}

// The onsets are in order, and all within one phrase. A creature's song needn't be like that.
pub spec fn Rhythm.is_tidy(self) -> Bool {
  every later in 0..@onsets.size {
    0 <= @onsets[later] < @bus.phrase_ms
      and every earlier in 0..later { @onsets[earlier] < @onsets[later] }
  }
}

// Which of a tidy rhythm's onsets a note is.
pub fn Rhythm.place_of(self, note: Int) -> Int {
  @onsets.find(note.floor_mod(@bus.phrase_ms)) else 0
}

// The time of the note that's `count` notes before this one, going back a phrase at most.
pub spec fn Rhythm.note_before(self, note: Int, count: Int) -> Int {
  require 0 <= count <= @onsets.size

  (start, place) = (note - note.floor_mod(@bus.phrase_ms), @place_of(note) - count)
  if place >= 0 {
    start + @onsets[place]
  } else {
    start - @bus.phrase_ms + @onsets[place + @onsets.size]
  }
}

// Counting back from the next note goes through this one, and then through those before it.
pub proof fn notes_follow_in_order(rhythm: Rhythm, note: Int, next: Int) {
  require rhythm.is_tidy() and rhythm.sounds_at(note) and rhythm.is_first_note(next, note + 1)
  claim rhythm.note_before(next, 1) == note
  claim every count in 1..rhythm.onsets.size {
    rhythm.note_before(next, count + 1) == rhythm.note_before(note, count)
  }

  // The next onset sounds, in this phrase or the one after, so the next note can be no later.
  (onsets, start, place) =
    (rhythm.onsets, note - note.floor_mod(rhythm.bus.phrase_ms), rhythm.place_of(note))
  if place + 1 < onsets.size {
    prove rhythm.sounds_at(start + onsets[place + 1])
  } else {
    prove rhythm.sounds_at(start + rhythm.bus.phrase_ms + onsets[0])
  }
}

pub fn phrase_start(bus: Bus, time: Int) -> Int { time - time.floor_mod(bus.phrase_ms) }

fn Rhythm.next_repeat(self, onset: Int, from: Int) -> Int {
  claim every time in from..result { (time - onset).floor_mod(@bus.phrase_ms) != 0 }

  from + (onset - from).floor_mod(@bus.phrase_ms)
}

// The time of the first note at or after `from`.
pub fn Rhythm.next_note(self, from: Int) -> Int {
  claim from <= result < from + @bus.phrase_ms and @sounds_at(result)
  claim every time in from..result { not @sounds_at(time) }

  var soonest = @next_repeat(@onsets[0], from)
  for onset in @onsets { soonest = min(soonest, @next_repeat(onset, from)) }
  soonest
}

// How long ago the latest note sounded.
pub fn Rhythm.since_note(self, now: Int) -> Int {
  var age = @bus.phrase_ms
  for onset in @onsets { age = min(age, (now - onset).floor_mod(@bus.phrase_ms)) }
  age
}

// The time of the last note before `time`.
pub fn Rhythm.previous_note(self, time: Int) -> Int { time - 1 - @since_note(time - 1) }

// The notes from `from` up to, but not including, `to`.
pub fn Rhythm.notes_between(self, from: Int, to: Int) -> List<Note> {
  require to - from <= @bus.phrase_ms
  claim every note in result { from <= note.at < to and @sounds_at(note.at) }
  claim every time in from..to {
    if @sounds_at(time) {
      any note in result { note.at == time }
    }
  }

  var notes = List<Note>()
  for index, onset in @onsets {
    invariant every done in @onsets[..index] {
      @next_repeat(done, from) >= to or any note in notes { note.at == @next_repeat(done, from) }
    }

    at = @next_repeat(onset, from)
    phrase = (at - onset) / @bus.phrase_ms
    if at < to {
      notes.push(Note { at, number: phrase * @onsets.size + index })
    }
  }

  notes
}
