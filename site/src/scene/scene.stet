// The picture. It's a stack of layers, so that what moves doesn't make the browser repaint the
// rest.
import ../rules/cast { Rattle, rattle_count }
import ../session
import ./bus { Bus, window_count }
import ./landscape { Distance, Foreground, Sky }
import ./foliage { Patch }
import ./rattles { LoosePart }
import ./vine { Vine }

pub view Scene() {
  live won = session.game.band.size

  <div
    class="scene"
    role="img"
    aria-label="An old school bus, with {@won} of its {rattle_count} rattles swallowed by kudzu"
    style.--dusk={F64(@won) / F64(rattle_count)}
  >
    <Sky/>
    <div class="world">
      <Layer><Distance/></Layer>
      <Layer><Bus lit_windows={@won - (rattle_count - window_count)}/></Layer>
      <Layer><LooseParts/></Layer>
      <Layer><Kudzu/></Layer>
      <Layer><Growth/></Layer>
      <Layer><Foreground/></Layer>
    </div>
  </div>
}

view LooseParts() {
  for rattle in Rattle.all[session.game.band.size..] {
    <LoosePart
      rattle={rattle}
      now={session.now}
      volume={session.levels.rattles[Int(rattle)].volume}
    />
  }
}

view Growth() {
  if session.game.rattle() is some(rattle) {
    <Vine key={rattle} rattle={rattle} grip={session.game.grip(rattle)}/>
  }
}

view Kudzu() {
  for rattle in Rattle.all {
    <Patch
      rattle={rattle}
      grip={session.game.grip(rattle)}
      is_swallowed={Int(rattle) < session.game.band.size}
    />
  }
}

view Layer(children: view()) {
  <svg class="layer" viewBox="0 0 1200 560" aria-hidden="true">children()</svg>
}
