// The focus belongs on the field, which is the whole page. On a button, Space would press that and
// not be a tap.
//
// `take_for_press` and `keep_on_field` see to that for a mouse or a finger, but not for a key. So
// a key's press of a button, an arrow's choice of a bus, and the end of either dialog each call
// `return_to_field` too. Each of those calls says why, and has a test that fails without it.

pub fn return_to_field() { Window.focus("field") }

// An open dialog has the focus to itself.
pub fn is_dialog_open() -> Bool { not Window.find("dialog[open]", "").is_empty() }

// This is for when a press lands, and again when it asks for a menu, since a long touch puts the
// focus on its button just before that.
pub fn take_for_press() {
  if not is_dialog_open() { return_to_field() }
}

// A browser would give the focus to a button that's pressed, even if no click follows.
pub fn keep_on_field(event: PointerEvent) {
  if not is_dialog_open() { event.prevent_default() }
}
