// The one job that each press of a key, a finger or the left mouse button is given. The whole page
// is the instrument, apart from its buttons, which include a toast's and a dialog's.
import browser
import ./bus_choice
import ./focus { is_dialog_open }
import ./loud_band
import ./rules/game { Game }
import ./session
import ./settings
import ./sound/speaker { Speaker }

// The tap key also starts the game, so nobody has to open their eyes to find a button.
pub fn press_key(event: KeyEvent) {
  match event.key {
    "Escape" => session.pause()
    "ArrowLeft" | "ArrowRight" => press_left_or_right(event)
    "ArrowUp" | "ArrowDown" => press_up_or_down(event)

    // Space presses the button that has the focus.
    " " if is_on_button(event.handle) => {}
    else => if takes_as_tap(event) {
      if session.mode == :playing { session.tap(event.time_stamp) } else { session.play() }
    }
  }
}

fn press_left_or_right(event: KeyEvent) {
  if session.offers_buses and takes_as_arrow(event) {
    bus_choice.move_by(if event.key == "ArrowRight" { 1 } else { -1 })
  }
}

fn press_up_or_down(event: KeyEvent) {
  // It isn't a tap, makes no sound of its own, and doesn't start or pause the game.
  claim Game.tap never called and Speaker.play never called
  claim session.play never called and session.pause never called

  if loud_band.is_offered and takes_as_arrow(event) {
    settings.save(:loud_band(event.key == "ArrowUp"))
  }
}

// Any key that types a character is a tap, though not when it repeats from being held down. This
// also keeps the browser from acting on such a key, as it would by scrolling for Space.
pub fn takes_as_tap(event: KeyEvent) -> Bool {
  if event.key.char_count() != 1 or is_shortcut(event) { return false }
  event.prevent_default()
  not event.repeat
}

// This too keeps the browser from scrolling for a key that it takes.
fn takes_as_arrow(event: KeyEvent) -> Bool {
  if is_shortcut(event) or is_dialog_open() { return false }
  event.prevent_default()
  true
}

// Such a key belongs to the browser, as Alt and Left does for Back.
fn is_shortcut(event: KeyEvent) -> Bool { event.ctrl or event.alt or event.meta }

// A pointer that lands on a button is that button's, and isn't followed here. During play, any
// other taps as it lands. Otherwise it starts the game as it lifts, since until then a browser may
// allow no sound, and the touch may turn out to be a swipe.
type Press =
  // It's down, and will start the game when it lifts.
  | starting
  // It's down, and has nothing left to do.
  | spent
  // It was the last to lift, and the browser's click is still to come.
  | lifted

// These are by the pointer's id.
var pointers = Map<Int, Press>()

pub fn land(event: PointerEvent) {
  focus.take_for_press()
  if event.button != 0 or is_on_button(event.handle) { return }
  @pointers[event.id] = if can_start() { :starting } else { :spent }
  if session.mode == :playing { session.tap(event.time_stamp) }
}

pub fn lift(event: PointerEvent) {
  // The touch that starts the game isn't a tap, and makes no sound of its own.
  claim Game.tap never called and Speaker.play never called

  forget_lifted()
  press = copy @pointers.get(event.id) else return
  @pointers[event.id] = :lifted
  if press == :starting and can_start() and not is_on_button(event.handle) { session.play() }
}

// A pointer leaves without lifting if it's a swipe. A finger also leaves just before its click.
pub fn leave(event: PointerEvent) {
  @pointers.retain((id, press) => id != event.id or press == :lifted)
}

// A browser clicks whatever is under a finger as it lifts, and a button may have come there since
// it landed. Canceling `touchend` wouldn't do, since that's lost if what the finger landed on has
// gone.
pub fn guard_buttons(field: HTMLElement) {
  field.on_click(click => {
    // A key's click has no count.
    is_stray = click.detail > 0 and @pointers.any((_, press) => press == :lifted)
    if is_stray and is_in_button(click.target) { click.stop_propagation() }
    forget_lifted()
  }, capture: true)
}

// A thumb that has rested on the page since before the game began mustn't end a later pause.
task spend_once_playing {
  run while session.mode == :playing

  for _, edit press in @pointers {
    if press == :starting { press = :spent }
  }
}

fn forget_lifted() { @pointers.retain((_, press) => press != :lifted) }

fn can_start() -> Bool { session.mode != :playing and not is_dialog_open() }

fn is_on_button(event: EventHandle) -> Bool { is_in_button(browser.event_of(event)?.target) }

fn is_in_button(target: EventTarget?) -> Bool {
  target?.as<Element>()?.closest("button") is not none
}
