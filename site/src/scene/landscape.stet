// The sky and the field. These run far past the bus on both sides, to fill a window of any shape.
import ./scatter { scatter }

const far_pines = pines(330.0, 34, seed: 1)
const near_pines = pines(385.0, 46, seed: 2)
const back_grass = grass(492.0, seed: 3)
const front_grass = grass(532.0, seed: 4)
const verge = grass(562.0, seed: 5)

pub view Sky() {
  <div class="sky afternoon"></div>
  <div class="sky sunset"></div>
  <div class="sky night">
    for star in 0..60 {
      <i style.left="{100.0 * scatter(star, 1)}%" style.top="{65.0 * scatter(star, 2)}%"></i>
    }
  </div>
}

pub view Distance() {
  <circle class="sun" cx="850" cy="96" r="44"/>
  <path class="moon" d="M1142 84a30 30 0 1 0 31 39a26 26 0 0 1-31-39"/>
  <path class="far" d={far_pines}/>
  <path class="near" d={near_pines}/>
  <g class="daylit">
    <path d="M-1500 455Q-300 405 600 440T2700 430V600H-1500Z" fill="#5c8f45"/>
    <Oak/>
    <path d={back_grass} fill="#3f7339"/>
    <ellipse cx="600" cy="503" rx="520" ry="17" fill="#1c3d27"/>
  </g>
}

// Last night's rain is still dripping from its long branch.
view Oak() {
  <g fill="none" stroke="#3b2f2a" stroke-linecap="round">
    <path d="M-22 490Q14 330-16 100" stroke-width="58"/>
    <path d="M0 262Q50 160 165 142" stroke-width="15"/>
    <path d="M-15 250Q-70 180-150 160" stroke-width="20"/>
  </g>
  for clump in 0..54 {
    (across, up) = (2.0 * scatter(clump, 6) - 1.0, F64(clump) / 54.0)
    <circle
      cx={-20.0 + 205.0 * across * (1.0 - 0.5 * up * up)}
      cy={128.0 - 125.0 * up - 14.0 * across.abs()}
      r={26.0 + 20.0 * scatter(clump, 7)}
      fill="hsl(145 38% {17.0 + 7.0 * up + 4.0 * scatter(clump, 8)}%)"
    />
  }
}

pub view Foreground() {
  <path class="daylit" d={front_grass} fill="#24512f"/>
  <path d={verge} fill="#0d2119"/>
}

fn pines(base: F64, width: Int, seed: Int = 0) -> Text {
  var path = "M-1500 600V{base}"
  for x in -1500..2700 by width {
    top = base - 30.0 - 55.0 * scatter(x, seed) - 22.0 * (F64(x) / 190.0).sin()
    path.add("L{x + width / 2} {top.round()}L{x + width} {base}")
  }

  path + "V600Z"
}

fn grass(base: F64, seed: Int = 0) -> Text {
  var path = "M-1500 600V{base}"
  for x in -1500..2700 by 10 {
    height = (8.0 + 30.0 * scatter(x, seed).powi(2)).round()
    lean = (18.0 * scatter(x, seed + 9) - 3.0).round()
    path.add("q1 {-height / 2.0} {lean} {-height}Q{x + 5} {base - height / 2.0} {x + 10} {base}")
  }

  path + "V600Z"
}
