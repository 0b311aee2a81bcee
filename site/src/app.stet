// Kudzu Takes the Bus: a rhythm game for one key.
import browser
import widgets/dialog
import widgets/toasts
import ./bus_choice { BusChoice }
import ./controls { Controls }
import ./focus
import ./keepsake
import ./loud_band
import ./panel/panel { Panel }
import ./scene/scene { Scene }
import ./session
import ./sound/browser_speaker { BrowserSpeaker }
import ./sound/speaker { Speaker }
import ./tap_keys { takes_as_tap }
import ./touches

with Speaker = BrowserSpeaker {}

// Nobody loses their band to a stray click.
claim before session.start_over() { dialog.confirm returned true }
claim before keepsake.erase_band() { dialog.confirm returned true }

// Nothing goes around the rules for saving.
claim never uses Storage.set except [
  keepsake.save,
  keepsake.erase_band,
  keepsake.save_bus,
  keepsake.save_lag,
  keepsake.save_loud_band,
]

view Page() {
  <main
    id="field"
    class="dark"
    tabindex="-1"
    on.keydown={press_key(event)}
    on.pointerdown={touches.land(event)}
    on.pointerup={touches.lift(event)}
    on.pointerleave={touches.forget(event)}
    on.mousedown={focus.keep_on_field(event)}
    on.contextmenu={focus.take_for_press()}
    on.mount={touches.guard_buttons(element)}
  >
    <header>
      <h1>"Kudzu " <span>"Takes the Bus"</span></h1>
      if session.offers_buses { <BusChoice/> }
      <Controls/>
    </header>
    <Scene/>
    <Panel/>
    <dialog.ConfirmDialog/>
    <toasts.ToastList/>
  </main>
}

// The tap key also starts the game, so nobody has to open their eyes to find a button.
fn press_key(event: KeyEvent) {
  if event.key == "Escape" { return session.pause() }
  if event.key is "ArrowLeft" | "ArrowRight" { return bus_choice.press_arrow(event) }
  if event.key is "ArrowUp" | "ArrowDown" { return loud_band.press_arrow(event) }
  if event.key == " " and touches.is_on_button(event.handle) { return }
  if not takes_as_tap(event) { return }
  if session.mode == :playing { session.tap(event.time_stamp) } else { session.play() }
}
