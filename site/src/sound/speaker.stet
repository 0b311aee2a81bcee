// All that the game asks of the audio hardware. Tests put a fake one behind it.
import ../rules/mix { Mix }
import ../rules/playhead { Reading }
import ../rules/score { Cue }

pub port Speaker {
  // Gets the sound going if it isn't, and returns false if the browser has none. A browser allows
  // this only after a click or a key press.
  wake() -> Bool
  read_clock() -> Reading

  // Here the cue's time is on the speaker's clock.
  play(cue: Cue)
  set_mix(mix: Mix)

  // Keeps the wind blowing for a little over a second.
  gust()
}
