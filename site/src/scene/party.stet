// The trimmings that arrive as the evening goes on.
import ./scatter { scatter }

pub view Fireflies(count: Int) {
  for fly in 0..count {
    <i
      class="firefly"
      style.left="{100.0 * scatter(fly, 11)}%"
      style.top="{12.0 + 80.0 * scatter(fly, 12)}%"
      style.--drift="{90.0 * scatter(fly, 13) - 45.0}px"
      style.animation-duration="{3.0 + 3.0 * scatter(fly, 14)}s"
    ></i>
  }
}

// Kudzu flowers in purple spikes, which smell of grape soda.
pub view Flowers() {
  for spike in 0..16 {
    (x, y) =
      (335.0 + 48.0 * F64(spike) + 20.0 * scatter(spike, 15), 135.0 + 35.0 * scatter(spike, 16))
    <g transform="translate({x} {y}) rotate({50.0 * scatter(spike, 17) - 25.0})">
      <g class="spike" style.animation-delay="{60 * spike}ms">
        for bud in 0..11 {
          <circle
            cx={(if bud % 2 == 0 { 0.7 } else { -0.7 }) * F64(10 - bud)}
            cy={-4.6 * F64(bud)}
            r={8.0 - 0.4 * F64(bud)}
            fill="hsl({312 - 4 * bud} 68% {54 + 2 * bud}%)"
          />
        }
      </g>
    </g>
  }
}

pub view Toot() {
  <g transform="translate(130 425)">
    <g class="toot">
      <path d="M0 0l22-26q-46-4-40-34q4-30 46-26q26-22 56-4q48-6 48 30q2 36-76 34Z"/>
      <text x="56" y="-46">"toot"</text>
    </g>
  </g>
}
