// The band. Each creature sits where its rattle was, and moves to the taps that it was given.
import math { pi }
import ../rules/cast { Creature, Rattle }
import ../rules/rhythm { Rhythm }
import ./cricket { Cricket }
import ./frog { Frog }
import ./places { perch_of }

pub table color_of(creature: Creature) -> Literal {
  :bullfrog      => "#c9c94a"
  :katydid       => "#ff8fb8"  // A few katydids really are pink.
  :field_cricket => "#c08457"
  :green_frog    => "#45c99a"
  :cricket_frog  => "#a79bd8"
  :barking_frog  => "#7fd34e"
  :tree_cricket  => "#8fdbe0"
  :spring_peeper => "#f2906b"
}

const note_life_ms = 600.0

pub view Singer(rattle: Rattle, song: Rhythm, now: Int) {
  live age = F64(song.since_note(now))
  live call = (-@age / 170.0).exp().round_to(2)
  live sway = 5.0 * (pi * (song.bus.beats_by(now) + F64(Int(rattle)))).cos()

  (perch, size) = perch_of(rattle)

  <g class="singer-{rattle.creature.name}" transform="translate({perch.x} {perch.y}) scale({size})">
    <g class="arrival">
      <g class="dancer" transform="skewX({@sway.round_to(1)})">
        <Portrait creature={rattle.creature} call={@call}/>
      </g>
      <Quaver color={color_of(rattle.creature)} risen={min(@age / note_life_ms, 1.0)}/>
    </g>
  </g>
}

pub view Portrait(creature: Creature, call: F64) {
  color = color_of(creature)

  match creature {
    :bullfrog => <Frog skin={color} throat="#ffe98a" call={call}><Sunglasses/></Frog>
    :green_frog => <Frog skin={color} throat="#fffbe8" call={call}><DriversCap/></Frog>
    :cricket_frog => <Frog skin={color} throat="#f4ecff" call={call}><Spots/></Frog>
    :barking_frog => <Frog skin={color} throat="#f3ffd6" call={call}><PartyHat/></Frog>
    :spring_peeper => <Frog skin={color} throat="#fff1e6" call={call}><Blossom/></Frog>
    :katydid => <Cricket shell={color} wing="#ffd6e5" call={call}/>
    :field_cricket => <Cricket shell={color} wing="#f0c58f" call={call}/>
    :tree_cricket => <Cricket shell={color} wing="#effdff" call={call}/>
  }
}

view Quaver(color: Literal, risen: F64) {
  <path
    d="M0 0a7 6 0 1 1-3-5v-23q16 4 14 17q-4-8-11-8Z"
    transform="translate({44.0 + 14.0 * risen} {-72.0 - 56.0 * risen})"
    opacity={1.0 - risen * risen}
    fill={color}
    stroke="#1b1a17"
    stroke-width="1.5"
  />
}

view Sunglasses() {
  <path d="M-33-72h66q0 17-15 17q-13 0-14-12h-8q-1 12-14 12q-15 0-15-17Z" fill="#1b1a17"/>
  <path d="M-24-62l6-6M14-62l6-6" stroke="#8fa7c9"/>
}

view DriversCap() {
  <path d="M-15-74l-6-14q21-10 42 0l-6 14Z" fill="#5f86c9"/>
  <path d="M-17-75q17 12 34 0Z" fill="#26202b"/>
  <circle cy="-83" r="3" fill="#ffd968" stroke="none"/>
}

view Spots() {
  <path d="M-27-52h0M27-52h0M0-59h0M-22-36h0M22-36h0" stroke="#65589e" stroke-width="5"/>
}

view PartyHat() {
  <path d="M-11-65L4-98L11-64Z" fill="#e8553f"/>
  <circle cx="4" cy="-98" r="4" fill="#ffd968"/>
}

view Blossom() {
  <g transform="translate(31 -74)" stroke-width="1.5">
    for petal in 0..5 {
      <circle cy="-7" r="5.5" fill="#d979e8" transform="rotate({72 * petal})"/>
    }
    <circle r="4" fill="#ffd968"/>
  </g>
}
