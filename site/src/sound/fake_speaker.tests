// A speaker that makes no sound, what can go wrong with it, and what it has been told to play.
import ../rules/cast { Rattle }
import ../rules/mix { Mix }
import ../rules/playhead { Reading }
import ../rules/score { Cue, Voice }
import ./speaker { Speaker }

// Sound takes this long to reach the ear. It's more than a tap may be off by, so a page that judged
// taps by the wrong clock would fail every test.
pub const latency_ms = 180

// Nothing provides this. Its calls are the record of what a test has done to the fake speaker.
port Mishap {
  move_clock(ms: Int)
  set_stopped(since: Int?)
}

pub data FakeSpeaker {}

pub FakeSpeaker is Speaker {
  fn wake(self) -> Bool {
    if stopped_since() is some(since) {
      Mishap.move_clock(since - page_time())
      Mishap.set_stopped(none)
    }

    true
  }

  fn read_clock(self) -> Reading {
    Reading {
      written: heard() + latency_ms,
      heard: heard() - 7,
      stamp: last_run() - 7,
      is_running: stopped_since() is none,
    }
  }

  fn play(self, _cue: Cue) {}
  fn set_mix(self, _mix: Mix) {}
  fn gust(self) {}
}

// A page test's clock starts at 09:00 on 2027-03-01, and its events are stamped from then.
fn page_time() -> Int { Clock.now().ms() - 1_803_891_600_000 }

fn stopped_since() -> Int? { (try Mishap.set_stopped.calls.last()).args.since }

// The page's time when the speaker was last running.
fn last_run() -> Int { stopped_since() else page_time() }

// The time on the speaker's clock that's reaching the ear.
pub fn heard() -> Int {
  last_run() + 12_345 + Mishap.move_clock.calls.sum(call => call.args.ms)
}

// To the page, it's as if no frame had come in all this time.
pub fn stall_for(time: Duration) { Mishap.move_clock(time.ms()) }

// Stops the sound and its clock until the page wakes them, as a phone does when a call comes.
pub fn interrupt() { Mishap.set_stopped(page_time()) }

pub fn times_of(voice: Voice) -> List<Int> {
  cues = Speaker.play.calls.map(call => call.args.cue)
  cues.filter(cue => cue.voice == voice).map(cue => cue.at).sorted()
}

// Runs the steps, and returns the times of the notes that they cue for a voice.
pub fn notes_during(voice: Voice, steps: fn()) -> List<Int> {
  earlier = times_of(voice).size
  steps()
  times_of(voice)[earlier..]
}

pub fn effect_count() -> Int {
  Speaker.play.calls.count(call => call.args.cue.voice is :effect(_))
}

pub fn last_mix() -> Mix {
  last = Speaker.set_mix.calls.last() else panic("nothing has been mixed")
  last.args.mix
}

pub fn volume_of(rattle: Rattle) -> Int { last_mix().rattles[Int(rattle)].volume }

pub fn band_volumes(won: Int) -> List<Int> {
  last_mix().creatures[..won].map(level => level.volume)
}
