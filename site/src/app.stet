// Kudzu Takes the Bus: a rhythm game for one key.
import browser
import widgets/dialog
import widgets/toasts
import ./bus_choice { BusChoice }
import ./controls { Controls }
import ./focus
import ./keepsake
import ./panel/panel { Panel }
import ./presses
import ./scene/scene { Scene }
import ./session
import ./settings
import ./sound/browser_speaker { BrowserSpeaker }
import ./sound/speaker { Speaker }

with Speaker = BrowserSpeaker {}

// Nobody loses their band to a stray click.
claim before session.start_over() { dialog.confirm returned true }
claim before keepsake.erase_band() { dialog.confirm returned true }

// Nothing goes around the rules for saving.
claim never uses Storage.set except [keepsake.save, keepsake.erase_band, settings.save]

// The handlers have to be on Page's outermost element, which hears keys when nothing has the focus.
view Page() {
  <main
    id="field"
    class="dark"
    tabindex="-1"
    on.keydown={presses.press_key(event)}
    on.pointerdown={presses.land(event)}
    on.pointerup={presses.lift(event)}
    on.pointerleave={presses.leave(event)}
    on.mousedown={focus.keep_on_field(event)}
    on.contextmenu={focus.take_for_press()}
    on.mount={presses.guard_buttons(element)}
  >
    <header>
      <h1>"Kudzu " <span>"Takes the Bus"</span></h1>
      if session.offers_buses { <BusChoice/> }
      <Controls/>
    </header>
    <Scene/>
    <Panel/>
    <dialog.ConfirmDialog/>
    <toasts.ToastList/>
  </main>
}
