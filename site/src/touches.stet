// What a finger or the left mouse button does on the page. During play it taps as it lands.
// Otherwise it starts the game as it lifts, since until then a browser may allow no sound, and the
// touch may turn out to be a swipe. If it lands on a button it does neither, and if it doesn't, it
// presses none.
import browser
import ./focus { is_dialog_open }
import ./rules/game { Game }
import ./session
import ./sound/speaker { Speaker }

// The pointers that are down, and didn't land on a button.
var field_pointers = Set<Int>()

// Those of them that will start the game when they lift.
var starters = Set<Int>()
var did_field_pointer_just_lift = false

pub fn land(event: PointerEvent) {
  focus.take_for_press()
  if event.button != 0 or is_on_button(event.handle) { return }
  @field_pointers.add(event.id)
  if session.mode == :playing {
    session.tap(event.time_stamp)
  } else if not is_dialog_open() {
    @starters.add(event.id)
  }
}

pub fn lift(event: PointerEvent) {
  // The touch that starts the game isn't a tap, and makes no sound of its own.
  claim Game.tap never called and Speaker.play never called

  @did_field_pointer_just_lift = @field_pointers.has(event.id)
  if @starters.has(event.id) and session.mode != :playing and can_start(event) { session.play() }

  forget(event)
}

pub fn forget(event: PointerEvent) {
  _ = @field_pointers.swap_remove(event.id)
  _ = @starters.swap_remove(event.id)
}

// A thumb that has rested on the page since before the game began mustn't end a later pause.
task forget_once_playing {
  run while session.mode == :playing

  @starters.clear()
}

// A browser clicks whatever is under a finger as it lifts, and a button may have come there since
// it landed. Canceling `touchend` wouldn't do, since that's lost if what the finger landed on has
// gone.
pub fn guard_buttons(field: HTMLElement) {
  field.on_click(click => {
    // A key's click has no count.
    if click.detail > 0 and @did_field_pointer_just_lift and is_in_button(click.target) {
      click.stop_propagation()
    }

    @did_field_pointer_just_lift = false
  }, capture: true)
}

fn can_start(event: PointerEvent) -> Bool {
  not is_on_button(event.handle) and not is_dialog_open()
}

// The whole page is the instrument, apart from its buttons. Those include a toast's and a dialog's.
fn is_in_button(target: EventTarget?) -> Bool {
  target?.as<Element>()?.closest("button") is not none
}

pub fn is_on_button(event: EventHandle) -> Bool { is_in_button(browser.event_of(event)?.target) }
