// A dialog that measures how late the player's sound is.
import widgets/dialog
import ./presses { takes_as_tap }
import ./rules/lag { Lag, knock_ms, lag_of, settled_lag, taps_needed }
import ./rules/score { Cue }
import ./settings
import ./sound/speaker { Speaker }

pub view SoundCheck(on.close) {
  var lags: List<Lag> = []
  live measured = settled_lag(@lags)

  task knock {
    run while @measured is none

    var last_knock = 0
    loop {
      next_knock = (Speaker.read_clock().written / knock_ms + 1) * knock_ms
      if next_knock > last_knock { Speaker.play(Cue { voice: :effect(:knock), at: next_knock }) }
      last_knock = next_knock
      await sleep(200ms)
    }
  }

  // A tap makes no sound here, since a late echo of it would put the player off.
  fn tap(page_time: F64) {
    if @measured is not none { return }
    reading = Speaker.read_clock()
    if not reading.is_running {
      _ = Speaker.wake()
      return
    }

    @lags.push(lag_of(reading.heard_at(page_time.round().to_int_clamped())))
    if @measured is some(measured) {
      settings.save(:lag(measured))
      Speaker.play(Cue { voice: :effect(:chime), at: reading.written })
    }
  }

  <dialog.Dialog aria-label="Sound check" on.close={on.close()}>
    <h2>"Sound check"</h2>
    <p>
      "If taps that feel right keep missing, your headphones may be running late. Shut your eyes, "
      "and tap with the knock until you hear a chime."
    </p>
    <button
      type="button"
      id="pad"
      autofocus
      on.pointerdown={if event.button == 0 { tap(event.time_stamp) }}
      on.keydown={if takes_as_tap(event) { tap(event.time_stamp) }}
    >
      "Tap here, or press Space"
    </button>
    <p role="status">
      if @measured is not none {
        "Done. {allowance()}"
      } else if @lags.is_empty() {
        "{allowance()}"
      } else if @lags.size < taps_needed {
        "{@lags.size} of {taps_needed} taps"
      } else {
        "Keep going, as steadily as you can."
      }
    </p>
    <footer>
      <button
        type="button"
        on.click={
          settings.save(:lag(0))
          @lags = []
          Window.focus("pad")
        }
      >
        "Reset"
      </button>
      <button type="button" class="primary" on.click={on.close()}>"Close"</button>
    </footer>
  </dialog.Dialog>
}

fn allowance() -> Text {
  direction = if settings.lag_ms < 0 { "early" } else { "late" }
  if settings.lag_ms == 0 { return "Your taps aren't being adjusted." }
  "The game allows for your taps landing {settings.lag_ms.abs()} ms {direction}."
}
