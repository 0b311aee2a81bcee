// The picture. It's a stack of layers, so that what moves doesn't make the browser repaint the
// rest.
import ../rules/cast { Rattle, rattle_count }
import ../session
import ./bus { Bus, window_count }
import ./foliage { Patch }
import ./landscape { Distance, Foreground, Sky }
import ./party { Fireflies, Flowers, Toot }
import ./places { place_of }
import ./rattles { LoosePart }
import ./singers { Singer }
import ./vine { Vine }

const width = 1200.0

live won = session.game.band.songs.size

// A narrow screen can't show the whole bus, so it follows this rattle.
live subject: Rattle? = match session.stage {
  :winding(rattle) | :holding(rattle) | :solo(rattle) if session.mode != :waiting => rattle
  else => none
}

// At the party the bus bounces on its springs, in time with the bullfrog.
live bounce = if session.stage == :party {
  (-F64(session.game.band.songs[0].since_note(session.now)) / 200.0).exp()
} else {
  0.0
}

pub view Scene() {
  <div
    class="scene"
    role="img"
    aria-label="An old {session.bus.title.lower_ascii()}, with {@won} of its {rattle_count} rattles swallowed by kudzu"
    style.--dusk={F64(@won) / F64(rattle_count)}
  >
    <Sky/>
    <div
      class="world"
      class.close-up={@subject is not none}
      style.--focus={@subject.map(rattle => place_of(rattle).x / width) else 0.5}
    >
      <Layer><Distance/></Layer>
      <div class="springs" style.scale="1 {1.0 - 0.025 * @bounce}">
        <Layer><Bus bus={session.bus} lit_windows={@won - (rattle_count - window_count)}/></Layer>
        <Layer><LooseParts/></Layer>
        <div class="shaded"><Layer><Kudzu/></Layer></div>
        <Layer><Performers/></Layer>
      </div>
      <Layer><Foreground/></Layer>
    </div>
    <Fireflies count={6 * max(@won - 3, 0)}/>
  </div>
}

view LooseParts() {
  for rattle in Rattle.all[@won..] {
    volume = session.levels.rattles[Int(rattle)].volume
    <LoosePart bus={session.bus} rattle={rattle} now={session.now} volume={volume}/>
  }
}

view Kudzu() {
  for rattle in Rattle.all {
    <Patch rattle={rattle} grip={session.game.grip(rattle)} is_swallowed={Int(rattle) < @won}/>
  }
  if session.stage is :horn | :party { <Flowers/> }
}

view Performers() {
  if session.game.rattle() is some(rattle) {
    <Vine key={rattle} rattle={rattle} grip={session.game.grip(rattle)}/>
  }
  for index, song in session.game.band.songs key index {
    <Singer rattle={Rattle.all[index]} song={song} now={session.now}/>
  }
  if session.stage == :horn { <Toot/> }
}

view Layer(children: view()) {
  <svg class="layer" viewBox="0 0 {width} 560" aria-hidden="true">children()</svg>
}
