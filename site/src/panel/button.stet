import browser

// A button hands the focus back after a press, or the next Space would press it again.
pub view Button(children: view(), on.press, ...button) {
  <button
    type="button"
    on.click={
      focus_field()
      on.press()
    }
    ...
  >
    children()
  </button>
}

pub fn focus_field() { Window.focus("field") }

pub fn is_dialog_open() -> Bool { not Window.find("dialog[open]", "").is_empty() }

// The whole page is the instrument, apart from its buttons. Those include a toast's and a dialog's.
pub fn is_in_button(target: EventTarget?) -> Bool {
  target?.as<Element>()?.closest("button") is not none
}

pub fn is_on_button(event: EventHandle) -> Bool { is_in_button(browser.event_of(event)?.target) }
