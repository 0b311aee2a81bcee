// The parts of the bus that keep still. It faces left, in a picture that's 1200 by 560.
import ../rules/buses

table lettering(bus: buses.Bus) -> Str {
  :school => "MAGNOLIA COUNTY SCHOOLS"
  :church => "SWEET GUM BAPTIST CHURCH"
  :tour   => "THE BOLL WEEVILS ON TOUR"
}

pub const window_count = 5

pub fn window_left(window: Int) -> Int { 330 + 148 * window }

// Windows light up from the front, as creatures move in behind them.
pub view Bus(bus: buses.Bus, lit_windows: Int) {
  <g class="paint {bus.name}">
    <Body/>
    <Trim bus={bus}/>
    <Wheel x={212}/>
    <Wheel x={884}/>
  </g>
  for window in 0..window_count {
    <g
      class="window"
      class.lit={window < lit_windows}
      transform="translate({window_left(window)} 210)"
    >
      <rect class="glass" width="132" height="98" rx="12"/>
      if window == 0 {
        <path
          d="M10 74l30-14M24 68l-10 28"
          stroke="#151b22"
          stroke-width="6"
          stroke-linecap="round"
        />
      }
      <path class="seat" d="M100 96l7-50q2-10 12-9t9 11v48Z"/>
      <rect width="132" height="98" rx="12" fill="none" stroke="#6d5320" stroke-width="4"/>
    </g>
  }
}

view Body() {
  <rect x="130" y="430" width="940" height="32" fill="#1d1a21"/>
  <path d="M104 446V366q0-38 40-43l128-11 26-112q7-32 44-32h700q48 0 48 50v228Z" class="coat"/>
  <path d="M299 196q8-28 43-28h700q34 0 44 28Z" class="roof"/>
  <path d="M104 412h986v34H104Z" class="skirt"/>
  <path
    d="M280 308l22-96h14v96Z"
    fill="#8fc0c4"
    stroke="#6d5320"
    stroke-width="4"
    stroke-linejoin="round"
  />
  <path
    d="M124 342q8-9 26-10l112-10"
    fill="none"
    class="shine"
    stroke-width="5"
    stroke-linecap="round"
  />
  <path
    d="M520 446q4-22 22-15t26-8 22 23ZM1010 446q8-34 30-26t50-22v48ZM300 446q10-20 24-10t26 10Z"
    fill="#a85a22"
  />
}

view Trim(bus: buses.Bus) {
  <g class="stripes" stroke-linecap="round">
    <path d="M304 328h784M304 386h784M304 412h500M964 412h124" stroke-width="6"/>
    <path d="M284 316v128M206 344h54M206 354h54" stroke-width="3" opacity="0.35"/>
  </g>
  <text x="780" y="367">{lettering(bus)}</text>
  <rect x="96" y="378" width="14" height="48" rx="4" fill="#8b929a"/>
  <path d="M116 350h-12a13 13 0 0 0 0 26h12Z" fill="#fff8dc" stroke="#8b929a" stroke-width="3"/>
  <g fill="#26202b">
    <rect x="84" y="424" width="60" height="28" rx="8"/>
    <rect x="1048" y="424" width="58" height="28" rx="8"/>
  </g>
  <g fill="#d8402f">
    <rect x="296" y="178" width="16" height="18" rx="6"/>
    <rect x="1078" y="184" width="16" height="18" rx="6"/>
    <rect x="1084" y="344" width="12" height="28" rx="5"/>
  </g>
}

view Wheel(x: Int) {
  <g transform="translate({x} 448)">
    <path d="M-70-2a70 70 0 0 1 140 0" fill="#151218" class="arch" stroke-width="7"/>
    <circle r="57" fill="#2e2a33"/>
    <circle r="32" class="hub" stroke="#1d1a21" stroke-width="4"/>
    <circle
      r="20"
      fill="none"
      stroke="#6d5320"
      stroke-width="6"
      stroke-dasharray="0 15.7"
      stroke-linecap="round"
    />
    <circle r="10" fill="#3d3842"/>
  </g>
}
