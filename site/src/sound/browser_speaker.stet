// The real speaker.
import browser
import ../rules/cast { Creature, Rattle }
import ../rules/mix { Mix }
import ../rules/playhead { Reading }
import ../rules/score { Cue }
import ./desk { Desk, limiter_delay }
import ./speaker { Speaker }

var open_desk: Desk? = none

pub data BrowserSpeaker {}

pub BrowserSpeaker is Speaker {
  fn wake(self) -> Bool {
    if not window.supports("AudioContext") { return false }
    if browser_speaker.open_desk is none { browser_speaker.open_desk = Desk() }
    context = the_desk().context
    if context.state != :running { resume(context) }
    true
  }

  fn read_clock(self) -> Reading { reading_of(the_desk().context) }

  fn play(self, cue: Cue) { the_desk().play(cue) }

  fn set_mix(self, mix: Mix) {
    for index, level in mix.rattles { the_desk().set_level(:rattle(Rattle.all[index]), level) }
    for index, level in mix.creatures {
      the_desk().set_level(:creature(Creature.all[index]), level)
    }
  }

  fn gust(self) { the_desk().gust() }
}

fn the_desk() -> Desk {
  @open_desk else panic("the speaker is woken before it's used")
}

// If the browser refuses, as a phone does during a call, the next tap asks again.
action resume(context: AudioContext) {
  overlap if running

  await context.resume() catch _ {}
}

fn reading_of(context: AudioContext) -> Reading {
  output = context.get_output_timestamp()
  (heard, stamp) = match (output.context_time, output.performance_time) {
    (some(seconds), some(page_time)) if seconds > 0.0 => (seconds, page_time)

    // There's no timestamp until some sound has come out.
    else => (context.current_time - context.base_latency, window.performance.now())
  }

  Reading {
    written: milliseconds(context.current_time),
    heard: milliseconds(heard - limiter_delay),
    stamp: stamp.round().to_int_clamped(),
    is_running: context.state == :running,
  }
}

fn milliseconds(seconds: F64) -> Int { (seconds * 1000.0).round().to_int_clamped() }
