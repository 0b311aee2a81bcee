import ../focus

// A button that a key has pressed hands the focus back, or the next Space would press it again.
pub view Button(children: view(), on.press, ...button) {
  <button
    type="button"
    on.click={
      focus.return_to_field()
      on.press()
    }
    ...
  >
    children()
  </button>
}
