// The whole page is the instrument, so a button keeps its presses from counting as taps. It also
// hands the focus back afterward, or the next Space would press it again.
pub view Button(children: view(), on.press, ...button) {
  <button
    type="button"
    on.pointerdown={event.stop_propagation()}
    on.keydown={if event.key is " " | "Enter" { event.stop_propagation() }}
    on.click={
      focus_field()
      on.press()
    }
    ...
  >
    children()
  </button>
}

pub fn focus_field() { Window.focus("field") }

pub fn is_dialog_open() -> Bool { not Window.find("dialog[open]", "").is_empty() }
