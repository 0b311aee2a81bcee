// How loud each part comes out, by a model of a desk's channel. It's quick enough to try every turn
// of every tendril, where test/real-sound.mjs hears one game.
import math { tau }
import ../rules/buses { Bus }
import ../rules/cast { Creature, Rattle }
import ../rules/game { Game }
import ../rules/mix { Mix, mix_at }
import ../rules/players { game_after, hit }
import ../rules/playhead { Playhead, Reading }
import ../rules/tendril { window_ms }
import ../rules/tunes
import ./wave { sample_count }

// The high shelf in Web Audio's specification.
fn muffled(wave: Wave, muffling: Int) -> Wave {
  gain = F64(10).pow(-deepest_muffle * F64(muffling) / 100.0 / 40.0)
  angle = tau * muffled_above / sample_rate
  (more, less, cosine) = (gain + 1.0, gain - 1.0, angle.cos())
  slope = (2.0 * gain).sqrt() * angle.sin()
  var samples = List<F64>(), inputs = (0.0, 0.0), outputs = (0.0, 0.0)
  for input in wave.samples {
    fed_forward = (more + less * cosine + slope) * input
      - 2.0 * (less + more * cosine) * inputs.0
      + (more + less * cosine - slope) * inputs.1
    fed_back = 2.0 * (less - more * cosine) * outputs.0 + (more - less * cosine - slope) * outputs.1
    output = (gain * fed_forward - fed_back) / (more - less * cosine + slope)
    samples.push(output)
    inputs = (input, inputs.0)
    outputs = (output, outputs.0)
  }

  Wave { samples }
}

// A lower note is played more slowly, so its attack fills more of a twentieth of a second.
fn at_pitch(wave: Wave, pitch: Int) -> Wave {
  rate = (F64(pitch) / 12.0).exp2()
  length = (F64(wave.samples.size) / rate).to_int_clamped()
  Wave { samples: List.filled_by(length, at => wave.samples[(F64(at) * rate).to_int_clamped()]) }
}

// The loudest twentieth of a second, wherever it begins.
fn loudest(wave: Wave) -> F64 {
  length = sample_count(0.05)
  var energy = 0.0, most = 0.0
  for at, sample in wave.samples {
    energy += sample * sample
    if at >= length { energy -= wave.samples[at - length].powi(2) }
    most = max(most, energy)
  }

  (most / F64(length)).sqrt()
}

// How loud each creature's loudest note is, at a volume of 1. No tune has more than 28 notes.
fn loudest_calls(bus: Bus) -> List<F64> {
  Creature.all.map(creature => {
    call = wave_of(:creature(creature))
    var most = 0.0
    for pitch in Set.of(List.filled_by(28, note => tunes.pitch(bus, creature, note))) {
      most = max(most, loudest(at_pitch(call, pitch)))
    }

    most
  })
}

fn expect_band_under(note: F64, mix: Mix, calls: [F64]) {
  for index, call in calls { expect F64(mix.creatures[index].volume) * call < note }
}

test "at the same volume only the bullfrog's low notes are louder than a rattle, by under a fifth" {
  set_time_limit(120s)
  calls = loudest_calls(each(Bus.school, :church, :tour))
  rattle = loudest(wave_of(:rattle(:mirror)))
  expect rattle < calls[0] < 1.2 * rattle and calls[1..].all(call => call < rattle)
}

test "however a tendril is wound, no creature within 320 ms of its rattle's note is as loud" {
  set_time_limit(120s)
  bus = each(Bus.school, :church, :tour)
  calls = loudest_calls(bus)
  for won in 1..8 {
    clatter = wave_of(:rattle(Rattle.all[won]))
    for is_band_loud in [true, false] {
      // For each number of turns, this has the mix, and the note that adds the next turn.
      var game = game_after(won, bus: bus), steps = List<(Mix, Int)>()
      while game.stage(game.solo_ends) is :winding(_) {
        due = game.tendril?.due else panic("there's a rattle left")
        steps.push((mix_at(game, due, is_band_loud: is_band_loud), due))
        _ = hit(edit game)
      }

      for turns, (mix, _) in steps {
        lead = mix.rattles[won]
        note = F64(lead.volume) * loudest(muffled(clatter, lead.muffling))
        expect_band_under(note, mix, calls[..won])

        // A creature may have sung at a looser tendril's volume, before a late hit and an early
        // one.
        for (looser, first_hit) in steps[..turns] {
          if (steps[turns - 1].1 - window_ms) - (first_hit + window_ms) <= 320 {
            expect_band_under(note, looser, calls[..won])
          }
        }
      }
    }
  }
}

// The faders at a time in the song.
fn mix_when(time: Int, playhead: Playhead, game: Game, is_band_loud: Bool) -> Mix {
  written = playhead.origin + time
  reading = Reading { written, heard: written, stamp: 0, is_running: true }
  playhead.coming_mix(game, reading, none, is_band_loud)
}

test "wherever a pause falls, each note of its count-in is louder than the band" {
  set_time_limit(120s)
  (bus, is_band_loud) = (each(Bus.school, :church, :tour), each(false, true))
  calls = loudest_calls(bus)
  for won in 1..8 {
    clatter = wave_of(:rattle(Rattle.all[won]))

    // Until the first hit, the solo may play over a count-in.
    var game = game_after(won, bus: bus)
    while hit(edit game) != :swallowed {
      tendril = copy game.tendril else panic("there's a rattle left")
      var playhead = Playhead()
      playhead.resume(edit game, Reading { written: 0, heard: 0, stamp: 0, is_running: true })
      for note in tendril.rhythm.notes_between(tendril.due - bus.phrase_ms, tendril.due) {
        mixes = List.filled_by(50, ms => mix_when(note.at + ms, playhead, game, is_band_loud))
        lead = mixes[0].rattles[won]

        // A tight rattle's fader may start to close before the note has died away.
        open_ms = mixes.count(mix => mix.rattles[won] == lead)
        heard = muffled(clatter, lead.muffling)
          .shaped(time => decay(max(time - F64(open_ms) / 1000.0, 0.0), glide))
        expect_band_under(F64(lead.volume) * loudest(heard), mixes[0], calls[..won])
      }
    }
  }
}

test "each rattle's dulling is what muffling takes off it, rounded up" {
  set_time_limit(120s)
  rattle = Rattle.all[each(0..8)]
  clatter = wave_of(:rattle(rattle))
  lost = 100.0 - 100.0 * loudest(muffled(clatter, 100)) / loudest(clatter)
  expect lost.ceil() == F64(rattle.dulling)
}
