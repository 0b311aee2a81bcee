// The whole game: the creatures that have been won, and the tendril on the next rattle.
import ./buses { Bus }
import ./cast { Rattle, rattle_count }
import ./rhythm { Rhythm, phrase_start }
import ./takes { is_take_of, repeats_taps, take_from }
import ./tendril { Tendril, window_ms }

// What each of a bus's creatures sings, in the order of the rattles that they replaced.
pub data Band { bus: Bus, songs: List<Rhythm> = [] } where fit_on(bus, songs)

pub fn fit_on(bus: Bus, songs: [Rhythm]) -> Bool {
  if songs.size > rattle_count { return false }
  for index, song in songs {
    if not is_take_of(song, Rattle.all[index].rhythm(bus)) { return false }
  }

  true
}

// Whether every creature of `part` is in `band`, and sings the same song on the same bus.
pub fn includes(band: Band, part: Band) -> Bool {
  part.bus == band.bus
    and part.songs.size <= band.songs.size
    and band.songs[..part.songs.size] == part.songs
}

pub type Outcome = unjudged | missed | wound | tightened | held | swallowed

// A solo names the rattle that has just been swallowed.
pub type Stage = winding(Rattle) | holding(Rattle) | solo(Rattle) | horn | party

const horn_beats = 3

pub type Game {
  pub readonly band: Band,
  pub readonly tendril: Tendril?,
  // The newest creature has the stage until this time. Then comes the next rattle, or the horn.
  pub readonly solo_ends: Int,
}
  claim (@tendril is none) == (@band.songs.size == rattle_count)
  claim if @tendril is some(tendril) {
    tendril.rhythm == Rattle.all[@band.songs.size].rhythm(@band.bus)
      and not tendril.has_held_a_phrase()
  }

// Starts on the first rattle that `band` hasn't replaced.
pub fn Game.new(take band: Band, now: Int) -> Game {
  claim result.band == band

  // A new creature gets to sing its whole phrase at least twice.
  claim band.songs.is_empty()
    or now + 2 * band.bus.phrase_ms <= result.solo_ends <= now + 3 * band.bus.phrase_ms

  // The next tendril starts slack, and owes no note until the solo is over.
  claim if result.tendril is some(tendril) {
    tendril.turns == 0 and tendril.rhythm.is_first_note(tendril.due, result.solo_ends)
  }

  solo_ends = if band.songs.is_empty() {
    now
  } else {
    phrase_start(band.bus, now) + 3 * band.bus.phrase_ms
  }

  rattle = Rattle.all.get(band.songs.size) else return Game { band, tendril: none, solo_ends }
  Game { band, tendril: Tendril(rattle.rhythm(band.bus), solo_ends), solo_ends }
}

pub fn Game.bus(self) -> Bus { @band.bus }

// The rattle that the tendril is on, or is about to be.
pub fn Game.rattle(self) -> Rattle? { Rattle.all.get(@band.songs.size) }

pub fn Game.stage(self, now: Int) -> Stage {
  // The mix's claims are about the stage, so this ties it to the tendril that's judging the taps.
  claim if @tendril is some(tendril)
      and (@band.songs.is_empty() or now >= @solo_ends or tendril.is_past_a_note(@solo_ends)) {
    result is :winding(lead) | :holding(lead)
      and Int(lead) == @band.songs.size
      and (result is :holding(_)) == tendril.is_tight()
  } else {
    result is :solo(_) | :horn | :party
  }

  // A count-in may go back to before the end of a solo, which doesn't then start again.
  has_moved_on = @tendril is some(next) and next.is_past_a_note(@solo_ends)
  if now < @solo_ends and not @band.songs.is_empty() and not has_moved_on {
    return :solo(Rattle.all[@band.songs.size - 1])
  }

  has_tooted = now >= @solo_ends.saturating_add(@bus().beat_start(horn_beats))
  tendril = @tendril else return if has_tooted { :party } else { :horn }
  rattle = Rattle.all[@band.songs.size]
  if tendril.is_tight() { :holding(rattle) } else { :winding(rattle) }
}

// How much of a rattle the vine has covered, as a percentage, or will have after some more hits.
pub fn Game.grip(self, rattle: Rattle, more_hits: Int = 0) -> Int {
  if Int(rattle) < @band.songs.size { return 100 }
  match @tendril {
    some(tendril) if Int(rattle) == @band.songs.size =>
      min(100 * (tendril.turns + more_hits) / tendril.most_turns(), 100)
    else => 0
  }
}

pub fn Game.pass_time(edit self, now: Int) {
  claim @band == old @band and @solo_ends == old @solo_ends

  // Each note that has gone by costs the phrase that was being held, and a turn unless an early tap
  // has paid for it. Nothing else does.
  claim if old @tendril is some(before) {
    @tendril is some(after)
      and after.turns == before.turns_left(now)
      and after.held == before.still_held(now)
      and before.is_left_to_share(after.unshared, now)
      and before.is_next_to_hit(after.due, now)
  }

  if edit @tendril is some(tendril) { tendril.pass_time(now) }
}

pub fn Game.end_slip(edit self) {
  if edit @tendril is some(tendril) { tendril.end_slip() }
}

// No turn is left to share, and all else is as it was.
pub spec fn Game.has_only_ended_slip(self, before: Game) -> Bool {
  @band == before.band
    and @solo_ends == before.solo_ends
    and if before.tendril is some(earlier) {
      @tendril is some(tendril) and tendril.has_only_ended_slip(earlier)
    }
}

// `at` is the time in the song that the player was hearing when they tapped.
pub fn Game.tap(edit self, at: Int) -> Outcome {
  claim @band.bus == old @band.bus

  // Only a swallow changes anything but the tendril, and all it does to the band is add to it.
  claim if result != :swallowed { @band == old @band and @solo_ends == old @solo_ends }
  claim if result == :swallowed {
    @band.songs.size == old @band.songs.size + 1
      and @band.songs[..old @band.songs.size] == old @band.songs
  }

  // A swallow takes a tight tendril and a hit for each note, and the creature sings those hits.
  claim if result == :swallowed {
    old @tendril is some(before)
      and before.is_tight()
      and before.held.size + 1 == before.rhythm.onsets.size
      and repeats_taps(@band.songs[old @band.songs.size], before.held + [at])
  }

  // Nobody is credited for a tap that's far from every note, or blamed for one that's near a note
  // that was still to be played.
  claim if result is not (:unjudged | :missed) {
    old @tendril is some(before) and is_near_open_note(before, at)
  }

  claim if result == :missed {
    old @tendril is some(before) and not is_near_open_note(before, at)
  }

  claim (result == :unjudged) == (old @tendril is none or at < old @solo_ends - 120)
  claim if result == :unjudged { identical(self, old self) }

  // However near it was, a stray tap leaves the tendril loose and nothing held, and uses up no
  // note.
  claim if result == :missed {
    old @tendril is some(before)
      and @tendril is some(after)
      and not after.is_tight()
      and after.held.is_empty()
      and before.is_next_to_hit(after.due, at)
  }

  // It shares the turn of a note that has just gone by. Failing that it unwinds one, which the next
  // note may share.
  claim if result == :missed {
    old @tendril is some(before)
      and @tendril is some(after)
      and if before.is_late_near_miss(at) {
        after.turns == before.turns_left(at) and after.unshared is none
      } else {
        after.turns == max(before.turns_left(at) - 1, 0) and after.unshared == some(:stray_tap(at))
      }
  }

  // No slip is shared across a hit.
  claim if result is not (:unjudged | :missed) and @tendril is some(after) {
    after.unshared is none
  }

  // A hit winds one turn.
  claim if result is :wound | :tightened {
    old @tendril is some(before)
      and @tendril is some(after)
      and after.turns == before.turns_left(at) + 1
      and after.held.is_empty()
      and after.is_tight() == (result == :tightened)
  }

  // If the tendril was tight already, the hit is held instead.
  claim if result == :held {
    old @tendril is some(before)
      and @tendril is some(after)
      and before.turns_left(at) == before.most_turns()
      and after.held == before.held + [at]
  }

  // A hit uses up the earliest note that it could have been meant for, and no other.
  claim if result is :wound | :tightened | :held {
    old @tendril is some(before)
      and @tendril is some(after)
      and any note in (at - 120)..=(at + 120) {
        before.is_next_to_hit(note, at) and before.rhythm.is_first_note(after.due, note + 1)
      }
  }

  // No note goes by just before a swallow, and no turn is carried over to the next rattle.
  claim if result == :swallowed {
    old @tendril is some(before)
      and (at - before.due).abs() <= 120
      and @solo_ends >= at + 2 * @bus().phrase_ms
      and if @tendril is some(next) {
        next.turns == 0 and next.rhythm.is_first_note(next.due, @solo_ends)
      }
  }

  if at < @solo_ends - window_ms { return :unjudged }
  var tendril = copy @tendril else return :unjudged
  tendril.pass_time(at)
  is_hit = tendril.tap(at)
  if tendril.has_held_a_phrase() {
    self = Game(Band { bus: @band.bus, songs: @band.songs + [take_from(tendril)] }, at)
    return :swallowed
  }

  @tendril = tendril
  if is_hit { kind_of_hit(tendril) } else { :missed }
}

fn kind_of_hit(tendril: Tendril) -> Outcome {
  if not tendril.is_tight() { :wound } else if tendril.held.is_empty() { :tightened } else { :held }
}

spec fn is_near_open_note(tendril: Tendril, at: Int) -> Bool {
  any time in (at - 120)..=(at + 120) { time >= tendril.due and tendril.rhythm.sounds_at(time) }
}

// Trying is never punished. One stray tap within 240 ms of the note that's due leaves at least as
// many turns, once that note has gone by, as not tapping would have.
pub proof fn a_near_miss_is_no_worse_than_no_tap(game: Game, at: Int, later: Int) {
  claim if game.tendril is some(before)
      and before.unshared is not some(:stray_tap(_))
      and (at - before.due).abs() <= 240
      and later >= before.due + 240
      and tendril_if_missed(game, at) is some(after) {
    after.turns_left(later) >= before.turns_left(later)
  }

  // The notes that go by are those before the tap, and those from the one that it leaves due.
  untapped = game.tendril else return
  tapped = tendril_if_missed(game, at) else return
  (rhythm, end) = (untapped.rhythm, later - 120)
  if tapped.due < end {
    prove rhythm.note_count(tapped.due, end) == 1 + rhythm.note_count(tapped.due + 1, end)
    prove rhythm.note_count(untapped.due, at - 120) <= rhythm.note_count(untapped.due, tapped.due)
  }
}

spec fn tendril_if_missed(before: Game, at: Int) -> Tendril? {
  var game = before
  if game.tap(at) == :missed { game.tendril } else { none }
}
