// Which sounds are due in a stretch of the song.
import ./cast { Creature, Rattle }
import ./game { Game, Outcome }
import ./mix { is_in_earshot }
import ./rhythm { Rhythm }
import ./tunes

pub type Effect = pluck | slip | chime | gulp | rustle | horn | knock

pub type Voice = rattle(Rattle) | creature(Creature) | effect(Effect)

pub const all_voices: List<Voice> = Rattle.all.map(rattle => Voice.rattle(rattle))
  + Creature.all.map(creature => Voice.creature(creature))
  + Effect.all.map(effect => Voice.effect(effect))

// The pitch is in semitones from the voice's own.
pub data Cue { voice: Voice, at: Int, pitch: Int = 0 }

// The cues from `from` up to, but not including, `to`.
pub fn cues_between(game: Game, from: Int, to: Int) -> List<Cue> {
  require to - from <= game.bus().phrase_ms
  claim every cue in result { from <= cue.at < to and belongs(game, cue.voice, cue.at) }
  claim every voice: Voice { has_every_note(result, game, voice, from, to) }

  rattles = Rattle.all.flat_map(rattle => rattle_cues(game, rattle, from, to))
  creatures = Creature.all.flat_map(creature => creature_cues(game, creature, from, to))

  // Taking one kind of voice at a time keeps the search short.
  prove every rattle: Rattle { has_every_note(rattles, game, :rattle(rattle), from, to) }
  prove every singer: Creature { has_every_note(creatures, game, :creature(singer), from, to) }
  var cues = rattles + creatures
  if game.tendril is none and from <= game.solo_ends < to {
    cues.push(Cue { voice: :effect(:horn), at: game.solo_ends })
  }

  cues
}

// Whether a voice should sound at this time. For a creature, only its own song has any say.
pub spec fn belongs(game: Game, voice: Voice, time: Int) -> Bool {
  match voice {
    :rattle(rattle) => is_in_earshot(game, rattle) and rattle.rhythm(game.bus()).sounds_at(time)
    :creature(creature) => game.band.songs.get(Int(creature)) is some(song) and song.sounds_at(time)
    :effect(effect) => effect == :horn and game.band.songs.size == 8 and time == game.solo_ends
  }
}

// Whatever `is_in_earshot` may say, nobody is judged against a note that isn't in the score, and a
// rattle that's been swallowed has left it.
pub proof fn the_score_follows_the_tendril(game: Game, rattle: Rattle, time: Int) {
  claim if game.tendril is some(tendril) and Int(rattle) == game.band.songs.size {
    belongs(game, :rattle(rattle), time) == tendril.rhythm.sounds_at(time)
  }

  claim if Int(rattle) < game.band.songs.size { not belongs(game, :rattle(rattle), time) }
}

spec fn has_every_note(cues: [Cue], game: Game, voice: Voice, from: Int, to: Int) -> Bool {
  every time in from..to {
    if belongs(game, voice, time) {
      any cue in cues { cue.voice == voice and cue.at == time }
    }
  }
}

fn rattle_cues(game: Game, rattle: Rattle, from: Int, to: Int) -> List<Cue> {
  claim has_every_note(result, game, :rattle(rattle), from, to)

  if not is_in_earshot(game, rattle) { return [] }
  rattle.rhythm(game.bus())
    .notes_between(from, to)
    .map(note => Cue { voice: :rattle(rattle), at: note.at })
}

pub fn creature_cues(game: Game, creature: Creature, from: Int, to: Int) -> List<Cue> {
  claim has_every_note(result, game, :creature(creature), from, to)

  song = game.band.songs.get(Int(creature)) else return []
  song.notes_between(from, to).map(note => {
    Cue {
      voice: :creature(creature),
      at: note.at,
      pitch: tunes.pitch(song.bus, creature, note.number),
    }
  })
}

// The vine's answer to a tap, and its pitch, which tell the ear how the tap went. `game` is as the
// tap left it.
pub fn answer_to(outcome: Outcome, game: Game) -> (Effect, Int) {
  grip = game.rattle().map(rattle => game.grip(rattle)) else 0
  match outcome {
    :wound | :held => (:pluck, tunes.tendril_pitch(grip))
    :tightened => (:chime, 0)
    :swallowed => (:gulp, 0)
    :missed => (:slip, 0)
    :unjudged => (:rustle, 0)
  }
}
