// The picture. It's a stack of layers, so that what moves doesn't make the browser repaint the
// rest.
import ../rules/cast { rattle_count }
import ../session
import ./bus { Bus, window_count }
import ./landscape { Distance, Foreground, Sky }

pub view Scene() {
  live won = session.game.band.size

  <div
    class="scene"
    role="img"
    aria-label="An old school bus, with {@won} of its {rattle_count} rattles swallowed by kudzu"
    style.--dusk={F64(@won) / F64(rattle_count)}
  >
    <Sky/>
    <div class="world">
      <Layer><Distance/></Layer>
      <Layer><Bus lit_windows={@won - (rattle_count - window_count)}/></Layer>
      <Layer><Foreground/></Layer>
    </div>
  </div>
}

view Layer(children: view()) {
  <svg class="layer" viewBox="0 0 1200 560" aria-hidden="true">children()</svg>
}
