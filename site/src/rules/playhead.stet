// Three clocks meet here. A tap is stamped by the page's, a sound is started by the speaker's, and
// the game is played on the song's, which stops for a pause. All three count milliseconds.
import ./cast { Creature, Rattle }
import ./count_in { CountIn, count_in_start }
import ./game { Game, Outcome }
import ./lag { Lag }
import ./mix { Mix, mix_at }
import ./score { Cue, Voice, belongs, creature_cues, cues_between }

// Sounds are handed over this far ahead, so that a slow frame can't make one late.
const lookahead_ms = 400

// Faders move this far ahead of the song, so that a rattle's first note is at full volume.
const fader_lead_ms = 150

// One look at the speaker's clock. It has made its sound up to `written`, but that takes a while to
// come out, and at the page's time `stamp` only `heard` had reached the ear. A browser may stop the
// sound and its clock, as a phone does for a call.
pub data Reading { written: Int, heard: Int, stamp: Int, is_running: Bool }

// What was reaching the ear at a given time on the page's clock.
pub fn Reading.heard_at(self, page_time: Int) -> Int {
  // A speaker that has stalled keeps its old stamp, and that mustn't make the song race ahead.
  claim result <= @written

  // Short of that, the sound moves on just as fast as the page's clock does.
  spec elapsed = page_time - @stamp
  claim if elapsed <= @written - @heard { result - @heard == elapsed } else { result == @written }

  min(@heard + (page_time - @stamp), @written)
}

pub type Playhead {
  // The speaker's time when the song's is zero.
  pub readonly origin: Int = 0,
  pub readonly cued_until: Int = 0,
  // The latest one, which may be long over.
  pub readonly count_in: CountIn = CountIn(),
}

pub fn Playhead.new() -> Playhead { Playhead {} }

// Keeps up with the speaker, and returns the time in the song that the player was hearing at a
// given time on the page's clock. If the page has stalled or the sound has stopped, that may count
// as a pause.
pub fn Playhead.follow(
  edit self,
  edit game: Game,
  reading: Reading,
  page_time: Int,
  lag: Lag,
) -> Int {
  claim result == @song_time(reading, page_time, lag)

  // The song never gets past a sound that must be heard, unless that has been handed over.
  claim not @would_lose_a_sound(game, reading) and @cued_until <= old @cued_until

  // If it would have, or the sound has stopped, taps are free, and a whole count-in is still to
  // come.
  spec is_interrupted = not reading.is_running or (old self).would_lose_a_sound(old game, reading)
  claim if is_interrupted and game.tendril is some(tendril) {
    result < @count_in.judged_from and result + game.bus().phrase_ms <= tendril.due
  }

  // Short of those, it keeps its beat. Either of them ends a slip, as a pause does.
  claim if not is_interrupted {
    identical(self, old self) and identical(game, old game)
  } else {
    game.has_only_ended_slip(old game)
  }

  // The page has stalled if the speaker got to a needed sound before that was handed over.
  next_needed = @next_needed_sound(game)
  prove game.tendril is not none or belongs(game, :effect(:horn), next_needed)
  has_stalled = @cued_until <= next_needed < reading.written - @origin
  if has_stalled or not reading.is_running { @resume(edit game, reading) }
  @song_time(reading, page_time, lag)
}

// When the next sound comes that a freeze mustn't lose. That's a note of the count-in, or after
// those a note that will be judged. A complete band has only its horn, which may have gone by.
fn Playhead.next_needed_sound(self, game: Game) -> Int {
  tendril = game.tendril else return game.solo_ends
  @count_in.next_note(tendril, @cued_until)
    else tendril.rhythm.next_note(max(tendril.due, @cued_until))
}

// Whether it's too late to hand over the horn, a note that the player will be judged against, or a
// note of the phrase that counts them in.
spec fn Playhead.would_lose_a_sound(self, game: Game, reading: Reading) -> Bool {
  any time in @cued_until..(reading.written - @origin) {
    belongs(game, :effect(:horn), time)
      or (game.tendril is some(tendril)
        and tendril.rhythm.sounds_at(time)
        and (time >= tendril.due
          or tendril.due - game.bus().phrase_ms <= time < @count_in.judged_from))
  }
}

fn Playhead.song_time(self, reading: Reading, page_time: Int, lag: Lag) -> Int {
  reading.heard_at(page_time) - lag - @origin
}

// Starts the song again, with at least a phrase to listen to before the next note is due.
pub fn Playhead.resume(edit self, edit game: Game, reading: Reading) {
  // It goes back no further than it has to, and skips nothing. Taps are free until just when the
  // note that's due can be hit.
  claim if game.tendril is some(tendril) {
    @cued_until == min(old @cued_until, tendril.due - game.bus().phrase_ms)
      and @count_in.judged_from == tendril.due - 120
  }

  // Once the band is complete it never goes back, so the horn can't be played again.
  claim if game.tendril is none {
    @cued_until == old @cued_until and @count_in == old @count_in
  }

  claim @cued_until + @origin == reading.written + 400

  // It costs no turn, and no slip is shared across it.
  claim game.has_only_ended_slip(old game)

  game.end_slip()
  if game.tendril is some(tendril) {
    @cued_until = min(@cued_until, count_in_start(tendril))
    @count_in = CountIn.leading_to(tendril)
  }

  // Whatever was handed over before a brief pause gets to finish first.
  @origin = reading.written + lookahead_ms - @cued_until
}

// Passes a tap on to the game, unless it's part of a count-in.
pub fn Playhead.judge(edit self, edit game: Game, at: Int) -> Outcome {
  if @count_in.takes_tap(at) { :unjudged } else { game.tap(at) }
}

// Where to put the faders now.
pub fn Playhead.coming_mix(
  self,
  game: Game,
  reading: Reading,
  spotlight: Rattle?,
  is_band_loud: Bool,
) -> Mix {
  // A count-in doesn't give away a note that's to be played from memory.
  spec now = reading.written - @origin
  claim if now >= @count_in.judged_from and game.stage(now) is :holding(lead) {
    result.rattles[Int(lead)].volume == 0
  }

  written = reading.written - @origin
  mix_at(
    game,
    written + fader_lead_ms,
    spotlight: spotlight,
    is_counting_in: @count_in.keeps_rattle_up(written),
    is_band_loud: is_band_loud,
  )
}

// The cues to hand over now, with their times on the speaker's clock.
pub fn Playhead.next_cues(edit self, game: Game, reading: Reading) -> List<Cue> {
  spec from = max(old @cued_until + old @origin, reading.written)
  spec to = max(from, reading.written + 400)
  claim @cued_until + @origin == to and @origin == old @origin and @count_in == old @count_in

  // Every voice is moved by the same origin, so the loops stay together across a pause.
  claim every cue in result {
    from <= cue.at < to and belongs(game, cue.voice, cue.at - @origin)
  }

  claim every voice: Voice {
    every time in (from - @origin)..(to - @origin) {
      if belongs(game, voice, time) {
        any cue in result { cue.voice == voice and cue.at == time + @origin }
      }
    }
  }

  (start, end) = @advance(reading)
  cues_between(game, start, end).map(cue => Cue { ..cue, at: cue.at + @origin })
}

// The notes of a creature that has just been won, in the stretch that was handed over without it.
pub fn Playhead.entrance_cues(self, game: Game, reading: Reading) -> List<Cue> {
  require not game.band.songs.is_empty()

  spec newest = Voice.creature(Creature.all[game.band.songs.size - 1])
  claim every cue in result {
    reading.written <= cue.at < @cued_until + @origin
      and cue.voice == newest
      and belongs(game, newest, cue.at - @origin)
  }

  claim every time in (reading.written - @origin)..@cued_until {
    if belongs(game, newest, time) {
      any cue in result { cue.at == time + @origin }
    }
  }

  creature_cues(
    game,
    Creature.all[game.band.songs.size - 1],
    reading.written - @origin,
    @cued_until,
  ).map(cue => Cue { ..cue, at: cue.at + @origin })
}

// The next stretch of the song to hand to the speaker.
fn Playhead.advance(edit self, reading: Reading) -> (Int, Int) {
  spec from = result.0
  spec to = result.1
  claim from <= to <= from + 400 and @cued_until == to and @origin == old @origin

  // Nothing is played twice. If the page has stalled, what it missed is dropped and not played
  // late.
  claim from == max(old @cued_until, reading.written - @origin)
  claim to == max(from, reading.written - @origin + 400) and @count_in == old @count_in

  written = reading.written - @origin
  start = max(@cued_until, written)
  @cued_until = max(start, written + lookahead_ms)
  (start, @cued_until)
}

// A tap that's made as a sound reaches the ear is placed at that sound, however late the speaker
// runs, and whenever its clock was read.
pub proof fn a_tap_lands_on_what_was_heard(
  playhead: Playhead,
  reading: Reading,
  note: Int,
  tapped: Int,
  lag: Lag,
) {
  spec in_the_ear = note + playhead.origin + lag

  require in_the_ear <= reading.written and tapped - reading.stamp == in_the_ear - reading.heard

  claim playhead.song_time(reading, tapped, lag) == note
}

// However long a pause was, the song comes back at least a phrase before the note that's due.
pub proof fn a_pause_goes_back_a_phrase(
  paused: Playhead,
  game: Game,
  reading: Reading,
  page_time: Int,
  lag: Lag,
) {
  claim if game.tendril is some(tendril) {
    resumed(paused, game, reading).song_time(reading, page_time, lag) + game.bus().phrase_ms
      <= tendril.due
  }
}

// Once a rattle is under way, it stands out for every note of a count-in, however tight the
// tendril.
pub proof fn the_count_in_can_be_heard(
  paused: Playhead,
  game: Game,
  at_resume: Reading,
  later: Reading,
  is_band_loud: Bool,
  other: Rattle,
  creature: Creature,
) {
  spec playhead = resumed(paused, game, at_resume)
  spec mix = playhead.coming_mix(game, later, none, is_band_loud)
  spec lead = game.band.songs.size
  claim if game.tendril is some(tendril)
      and (lead == 0 or any note in game.solo_ends..tendril.due { tendril.rhythm.sounds_at(note) })
      and later.written - playhead.origin <= tendril.due - game.bus().step_ms {
    mix.rattles[lead].volume > mix.creatures[Int(creature)].volume
      and (Int(other) == lead or mix.rattles[lead].volume >= 3 * mix.rattles[Int(other)].volume)
  }
}

// Only claims call this. As a spec function, it couldn't rely on what `CountIn` claims.
fn resumed(paused: Playhead, game: Game, reading: Reading) -> Playhead {
  var playhead = paused, carried_on = game
  playhead.resume(edit carried_on, reading)
  playhead
}
