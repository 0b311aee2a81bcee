// The tendril that's winding round one rattle. It judges each tap against that rattle's rhythm.
import ./rhythm { Rhythm, notes_follow_in_order }

// A tap hits a note if it's no further from it than this.
pub const window_ms = 120

// A stray tap and a note that goes by may be one slip if they're no further apart than this.
const near_miss_ms = 240

// With no misses, a tendril is tight after this many phrases.
const phrases_to_tighten = 3

pub type Miss = stray_tap(at: Int) | passed_note(at: Int)

pub type Tendril {
  pub readonly rhythm: Rhythm,
  // The time of the first note that has been neither hit nor missed.
  pub readonly due: Int,
  pub readonly turns: Int,
  // The times of the hits since the tendril became tight, which were played from memory.
  pub readonly held: List<Int>,
  // The miss that last cost a turn, until the next tap or passing note, which may share that turn.
  pub readonly unshared: Miss?,
}
  claim @rhythm.is_tidy() and @rhythm.sounds_at(@due)
  claim 0 <= @turns <= phrases_to_tighten * @rhythm.onsets.size
  claim @held.size <= @rhythm.onsets.size
  claim @held.is_empty() or @turns == phrases_to_tighten * @rhythm.onsets.size
  claim @unshared is none or @turns < phrases_to_tighten * @rhythm.onsets.size
  // The held taps are hits on the notes that lead up to the one that's due, each once and in order.
  claim every index in 0..@held.size {
    (@held[index] - @rhythm.note_before(@due, @held.size - index)).abs() <= 120
  }

pub fn Tendril.new(rhythm: Rhythm, from: Int) -> Tendril {
  proved require rhythm.is_tidy()

  Tendril { rhythm, due: rhythm.next_note(from), turns: 0, held: [], unshared: none }
}

pub fn Tendril.most_turns(self) -> Int { phrases_to_tighten * @rhythm.onsets.size }

pub fn Tendril.is_tight(self) -> Bool { @turns == @most_turns() }

pub fn Tendril.has_held_a_phrase(self) -> Bool { @held.size == @rhythm.onsets.size }

// Whether any note at or after `since` has been hit or missed.
pub fn Tendril.is_past_a_note(self, since: Int) -> Bool {
  claim result == (any time in since..@due { @rhythm.sounds_at(time) })

  @rhythm.next_note(since) < @due
}

// Returns true if the tap hits the note that's due.
pub fn Tendril.tap(edit self, at: Int) -> Bool {
  proved require not @has_held_a_phrase()
  claim result == ((at - old @due).abs() <= 120)
  claim @rhythm == old @rhythm

  // A hit uses up its note. It adds a turn, or if there's no room for one, it's held.
  claim if result {
    @due == @rhythm.next_note(old @due + 1) and @unshared is none
  }

  claim if result and not old @is_tight() { @turns == old @turns + 1 and @held.is_empty() }
  claim if result and old @is_tight() { @is_tight() and @held == old @held + [at] }

  // A miss costs the phrase that was being held, and a turn unless a note has just paid for it.
  claim if not result { @held.is_empty() and @due == old @due }
  claim if not result {
    if (old self).has_paid_for_tap(at) {
      @turns == old @turns and @unshared is none
    } else {
      @turns == max(old @turns - 1, 0) and @unshared == some(:stray_tap(at))
    }
  }

  if (at - @due).abs() > window_ms {
    @charge(:stray_tap(at))
    return false
  }

  @unshared = none
  if @is_tight() { @held.push(at) } else { @turns += 1 }
  @due = @rhythm.next_note(@due + 1)
  proof notes_follow_in_order(@rhythm, old @due, @due)
  true
}

spec fn Tendril.has_paid_for_tap(self, at: Int) -> Bool {
  @unshared is some(:passed_note(note)) and (at - note).abs() <= 240
}

// Notes cost a turn from this time on. It's just past the one that's due, if a tap has paid for
// that.
spec fn Tendril.unpaid_from(self) -> Int {
  if @unshared is some(:stray_tap(tap)) and (tap - @due).abs() <= 240 { @due + 1 } else { @due }
}

// The turns that are left by `now`, if each note that has gone by unplayed and unpaid for takes
// one.
pub spec fn Tendril.turns_left(self, now: Int) -> Int {
  max(@turns - @rhythm.note_count(@unpaid_from(), now - 120), 0)
}

// Whether the next tap, if it strays at this time, is within 240 ms of a note that has cost a turn.
pub spec fn Tendril.is_late_near_miss(self, at: Int) -> Bool {
  if at <= @due + 120 { return @has_paid_for_tap(at) }
  any note in (at - 240)..(at - 120) { note >= @unpaid_from() and @rhythm.sounds_at(note) }
}

// Once notes have gone by, only the last of them has a turn to share, and only if it cost one.
pub spec fn Tendril.is_left_to_share(self, miss: Miss?, now: Int) -> Bool {
  if now <= @due + 120 { return miss == @unshared }
  match miss {
    some(:passed_note(note)) => @unpaid_from() <= note < now - 120
      and @rhythm.sounds_at(note)
      and every time in (note + 1)..(now - 120) { not @rhythm.sounds_at(time) }
    some(:stray_tap(_)) => false
    none => every time in @unpaid_from()..(now - 120) { not @rhythm.sounds_at(time) }
  }
}

pub spec fn Tendril.still_held(self, now: Int) -> [Int] {
  if now <= @due + 120 { @held } else { [] }
}

// Whether this is the first note that's still to be played, and that it's not too late to hit.
pub spec fn Tendril.is_next_to_hit(self, note: Int, now: Int) -> Bool {
  @rhythm.is_first_note(note, max(@due, now - 120))
}

// Counts a miss for each note that it's now too late to hit.
pub fn Tendril.pass_time(edit self, now: Int) {
  claim @rhythm == old @rhythm and now <= @due + window_ms
  claim if now <= old @due + 120 { identical(self, old self) } else { @held.is_empty() }

  // Each note that goes by is paid for just once, and no note that can still be hit is skipped.
  claim @turns == (old self).turns_left(now)
  claim (old self).is_left_to_share(@unshared, now)
  claim (old self).is_next_to_hit(@due, now)

  while @due + window_ms < now {
    invariant @rhythm == old @rhythm and old @due <= @due
    invariant @turns == max(old @turns - @rhythm.note_count((old self).unpaid_from(), @due), 0)
    invariant (old self).is_left_to_share(@unshared, min(@due + 120, now))

    spec missed = @due
    @charge(:passed_note(@due))
    @due = @rhythm.next_note(@due + 1)
    prove @rhythm.note_count(missed + 1, @due) == 0
  }
}

// The next miss will cost a turn of its own, however near it is to the last.
pub fn Tendril.end_slip(edit self) { @unshared = none }

pub spec fn Tendril.has_only_ended_slip(self, before: Tendril) -> Bool {
  @unshared is none
    and @rhythm == before.rhythm
    and @due == before.due
    and @turns == before.turns
    and @held == before.held
}

fn Tendril.charge(edit self, miss: Miss) {
  @held.clear()
  if @unshared is some(earlier) and are_one_slip(earlier, miss) {
    @unshared = none
  } else {
    @turns = max(@turns - 1, 0)
    @unshared = miss
  }
}

fn are_one_slip(first: Miss, second: Miss) -> Bool {
  match (first, second) {
    (:stray_tap(tap), :passed_note(note)) | (:passed_note(note), :stray_tap(tap)) =>
      (tap - note).abs() <= near_miss_ms
    else => false
  }
}
