// The loose parts of the bus. Each one jumps when it's heard, by as much as it's loud.
import ../rules/buses { Bus }
import ../rules/cast { Rattle }
import ./places { place_of }

pub view LoosePart(bus: Bus, rattle: Rattle, now: Int, volume: Int) {
  live age = F64(rattle.rhythm(bus).since_note(now))
  live jolt = F64(volume) / 100.0 * (-@age / 170.0).exp()
  live shake = @jolt * (@age / 22.0).cos()

  place = place_of(rattle)

  <g class="rattle-{rattle.name}" transform="translate({place.x} {place.y})" stroke-linecap="round">
    match rattle {
      :mirror => <Mirror shake={@shake}/>
      :stop_arm => <StopArm jolt={@jolt}/>
      :drip => <Drip
        jolt={@jolt}
        due_in={if volume > 0 { rattle.rhythm(bus).next_note(now) - now } else { none }}
      />
      :fan => <Fan shake={@shake} turn={now / 6}/>
      :lunchbox => <Lunchbox shake={@shake}/>
      :bottle => <Bottle shake={@shake}/>
      :buckle => <Buckle shake={@shake}/>
      :spring => <Spring shake={@shake}/>
    }
    <circle
      class="noise"
      r={36.0 + min(@age, 600.0) / 9.0}
      opacity={@jolt.round_to(2)}
      fill="none"
      stroke="#fffbe8"
      stroke-width="14"
      stroke-linecap="butt"
      pathLength="120"
      stroke-dasharray="1.5 8.5"
    />
  </g>
}

view Mirror(shake: F64) {
  <path d="M50-14L6-8M36 66L4 20" stroke="#26202b" stroke-width="5"/>
  <g transform="rotate({-8.0 + 24.0 * shake})">
    <rect x="-18" y="-32" width="36" height="64" rx="11" fill="#26202b"/>
    <rect x="-13" y="-27" width="26" height="54" rx="7" fill="#d5f0f2"/>
    <path d="M-7 2L7-16M-6 14L7-2" stroke="#fff" stroke-width="4"/>
  </g>
}

view StopArm(jolt: F64) {
  <rect x="-58" y="-20" width="22" height="40" rx="4" fill="#26202b"/>
  <g transform="translate(-42 0) scale({1.0 - 0.45 * jolt} 1) skewY({3.0 + 9.0 * jolt}) translate(42 0)">
    <path
      d="M-16-39h32l23 23v32l-23 23h-32l-23-23v-32Z"
      fill="#d8402f"
      stroke="#fff4d6"
      stroke-width="4"
    />
    <text y="8" text-anchor="middle" font-size="23" font-weight="700" fill="#fff4d6">"STOP"</text>
  </g>
}

const fall_ms = 480

// A drop leaves the branch in time to land on the next note.
view Drip(jolt: F64, due_in: Int?) {
  <ellipse cy="4" rx="24" ry="5" fill="#a9e2ee"/>
  <path
    d="M-12-4l-10-14M0-6v-18M12-4l10-14"
    stroke="#e4faff"
    stroke-width="4"
    opacity={min(3.0 * jolt, 1.0)}
  />
  if due_in is some(left) and left < fall_ms {
    fallen = (1.0 - F64(left) / F64(fall_ms)).powi(2)
    <path d="M0 {-186.0 + 170.0 * fallen}c12 16 8 22 0 22s-12-6 0-22" fill="#e4faff"/>
  }
}

view Fan(shake: F64, turn: Int) {
  <path d="M0-44v20" stroke="#b8c2c9" stroke-width="6"/>
  <g transform="rotate({14.0 * shake} 0 -44)">
    for blade in 0..3 {
      <ellipse cy="-13" rx="8" ry="12" fill="#7fd0d8" transform="rotate({turn + 120 * blade})"/>
    }
    <circle r="28" fill="none" stroke="#dfe6ea" stroke-width="3"/>
    <path d="M-28 0h56M0-28v56M-20-20l40 40M20-20l-40 40" stroke="#dfe6ea"/>
    <circle r="5" fill="#dfe6ea"/>
  </g>
}

view Lunchbox(shake: F64) {
  <g transform="translate(0 {8.0 - 10.0 * shake.abs()}) rotate({12.0 * shake})">
    <path
      d="M-11-18v-9h22v9"
      fill="none"
      stroke="#dfe6ea"
      stroke-width="4"
      stroke-linejoin="round"
    />
    <rect x="-31" y="-19" width="62" height="44" rx="7" fill="#e8553f"/>
    <path d="M-29-6h58" stroke="#a32f26" stroke-width="3"/>
    <path d="M-19-10v8M19-10v8" stroke="#dfe6ea" stroke-width="5"/>
    <path d="M0-1l3 7 8 1-6 5 2 8-7-4-7 4 2-8-6-5 8-1Z" fill="#ffd968"/>
  </g>
}

view Bottle(shake: F64) {
  <g transform="rotate({22.0 + 20.0 * shake} 0 20)">
    <path d="M-5-36h10q0 20 9 28v38q0 5-5 5h-18q-5 0-5-5v-38q9-8 9-28" fill="#7fd8c4"/>
    <path d="M-14 2h28v18h-28Z" fill="#fff4d6"/>
    <circle cy="11" r="5" fill="#f08a3c"/>
    <path d="M-5-36h10" stroke="#e8553f" stroke-width="5"/>
  </g>
}

view Buckle(shake: F64) {
  <g transform="rotate({20.0 * shake} 0 -54)">
    <path d="M-9-54h18v46h-18Z" fill="#5f86c9"/>
    <rect x="-9" y="8" width="18" height="18" rx="4" fill="none" stroke="#b8c2c9" stroke-width="5"/>
    <rect x="-17" y="-14" width="34" height="27" rx="6" fill="#dfe6ea"/>
    <rect x="-9" y="-7" width="18" height="12" rx="3" fill="#e8553f"/>
  </g>
}

view Spring(shake: F64) {
  <path
    d="M0 0c22-2 22-16 0-16c-18 0-18 8 0 6c22-2 22-20 0-20c-18 0-18 8 0 6c22-2 22-20 0-20c-18 0-18 8 0 6q16-4 12-16"
    transform="translate(0 24) skewX({22.0 * shake}) scale(1 {1.0 + 0.3 * shake})"
    fill="none"
    stroke="#dfe6ea"
    stroke-width="3.5"
  />
  <path d="M-42 40v-8q0-10 10-10h80v18Z" fill="#3f5f5a"/>
  <path d="M-16 22l6 8 6-4 6 6 6-7 8-3Z" fill="#f1d9a0"/>
}
