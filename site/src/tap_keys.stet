// Any key that types a character is a tap, though not when it repeats from being held down. This
// also keeps the browser from acting on such a key, as it would by scrolling for Space.
pub fn takes_as_tap(event: KeyEvent) -> Bool {
  if event.key.char_count() != 1 or event.ctrl or event.alt or event.meta { return false }
  event.prevent_default()
  not event.repeat
}
