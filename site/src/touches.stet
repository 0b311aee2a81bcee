// What a finger or the left mouse button does on the page. During play it taps as it lands.
// Otherwise it starts the game as it lifts, since until then a browser may allow no sound, and the
// touch may turn out to be a swipe.
import browser
import ./panel/button { focus_field, is_dialog_open }
import ./rules/game { Game }
import ./session
import ./sound/speaker { Speaker }

// The pointers that are down, and will start the game when they lift.
var starters = Set<Int>()
var did_last_lift_start = false

pub fn land(event: PointerEvent) {
  if event.button != 0 { return }
  if session.mode == :playing {
    session.tap(event.time_stamp)
  } else if can_start(event) {
    @starters.add(event.id)
  }
}

pub fn lift(event: PointerEvent) {
  // The touch that starts the game isn't a tap, and makes no sound of its own.
  claim Game.tap never called and Speaker.play never called

  @did_last_lift_start = @starters.has(event.id) and session.mode != :playing and can_start(event)
  if @did_last_lift_start {
    focus_field()
    session.play()
  }

  forget(event)
}

pub fn forget(event: PointerEvent) { _ = @starters.swap_remove(event.id) }

// A thumb that has rested on the page since before the game began mustn't end a later pause.
task forget_once_playing {
  run while session.mode == :playing

  @starters.clear()
}

// Starting moves the buttons, and a browser would go on to click one that's now under the finger.
pub fn cancel_click(event: BasicEvent) {
  if @did_last_lift_start { event.prevent_default() }
}

fn can_start(event: PointerEvent) -> Bool {
  target = browser.event_of(event.handle)?.target?.as<Element>()
  target?.closest("button") is none and not is_dialog_open()
}
