// Choosing a bus, by its button or with the arrow keys.
import ./focus
import ./panel/button { Button }
import ./rules/buses { Bus }
import ./rules/cast { rattle_count }
import ./session

pub view BusChoice() {
  <div class="buses" role="group" aria-label="Choose a bus">
    for bus in Bus.all {
      <Button class="plain choice" aria-pressed={bus == session.bus} on.press={session.choose(bus)}>
        <b>{bus.title}</b> " " <small>"{session.won_on(bus)} of {rattle_count}"</small>
      </Button>
    }
  </div>
}

// Chooses the next bus or the previous one, if there is one.
pub fn move_by(step: Int) {
  neighbor = Bus.all.get(Int(session.bus) + step) else return

  // If Tab had reached a choice, Space would choose that bus again.
  focus.return_to_field()
  session.choose(neighbor)
}
