// Choosing a bus.
import ./panel/button { focus_field, is_dialog_open }
import ./rules/buses { Bus }
import ./session

// With Alt or the like, an arrow is the browser's Back or Forward.
pub fn press_arrow(event: KeyEvent) {
  if event.ctrl or event.alt or event.meta or not session.offers_buses or is_dialog_open() {
    return
  }

  event.prevent_default()
  step = if event.key == "ArrowRight" { 1 } else { -1 }
  neighbor = Bus.all.get(Int(session.bus) + step) else return
  focus_field()
  session.choose(neighbor)
}
