// Choosing a bus, by its button or with the arrow keys.
import ./focus { is_dialog_open }
import ./panel/button { Button }
import ./rules/buses { Bus }
import ./rules/cast { rattle_count }
import ./session

pub view BusChoice() {
  <div class="buses" role="group" aria-label="Choose a bus">
    for bus in Bus.all {
      <Button class="plain choice" aria-pressed={bus == session.bus} on.press={session.choose(bus)}>
        <b>{bus.title}</b> " " <small>"{session.won_on(bus)} of {rattle_count}"</small>
      </Button>
    }
  </div>
}

// With Alt or the like, an arrow is the browser's Back or Forward.
pub fn press_arrow(event: KeyEvent) {
  if event.ctrl or event.alt or event.meta or not session.offers_buses or is_dialog_open() {
    return
  }

  event.prevent_default()
  step = if event.key == "ArrowRight" { 1 } else { -1 }
  neighbor = Bus.all.get(Int(session.bus) + step) else return

  // If Tab had reached a choice, Space would choose that bus again.
  focus.return_to_field()
  session.choose(neighbor)
}
