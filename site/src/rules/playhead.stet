// Three clocks meet here. A tap is stamped by the page's, a sound is started by the speaker's, and
// the game is played on the song's, which stops for a pause. All three count milliseconds.
import ./game { Game }
import ./rhythm { phrase_ms }
import ./tendril { window_ms }

// Sounds are handed over this far ahead, so that a slow frame can't make one late.
const lookahead_ms = 400

// One look at the speaker's clock. It has made its sound up to `written`, but that takes a while to
// come out, and at the page's time `stamp` only `heard` had reached the ear.
pub data Reading { written: Int, heard: Int, stamp: Int }

// What was reaching the ear at a given time on the page's clock.
pub fn Reading.heard_at(self, page_time: Int) -> Int {
  // A speaker that has stalled keeps its old stamp, and that mustn't make the song race ahead.
  claim result <= @written

  min(@heard + (page_time - @stamp), @written)
}

pub type Playhead {
  // The speaker's time when the song's is zero.
  pub readonly origin: Int = 0,
  pub readonly cued_until: Int = 0,
  // Until this time the player is being counted in, and their taps are free.
  pub readonly judged_from: Int = 0,
}

pub fn Playhead.new() -> Playhead { Playhead {} }

// Starts the song again, with at least a phrase to listen to before the next note is due.
pub fn Playhead.resume(edit self, game: Game, reading: Reading) {
  if game.tendril is some(tendril) {
    @cued_until = min(@cued_until, tendril.due - phrase_ms)
    @judged_from = tendril.due - window_ms
  }

  // Whatever was handed over before a brief pause gets to finish first.
  @origin = reading.written + lookahead_ms - @cued_until
}

// The next stretch of the song to hand to the speaker.
pub fn Playhead.advance(edit self, reading: Reading) -> (Int, Int) {
  spec from = result.0
  spec to = result.1
  claim from <= to <= from + phrase_ms and @cued_until == to and @origin == old @origin

  // Nothing is played twice. If the page has stalled, what it missed is dropped and not played
  // late.
  claim from == max(old @cued_until, reading.written - @origin)

  written = reading.written - @origin
  start = max(@cued_until, written)
  @cued_until = max(start, written + lookahead_ms)
  (start, @cued_until)
}
