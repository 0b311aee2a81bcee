// The kudzu that covers the bus, in a patch for each rattle.
import math { tau }
import ../rules/cast { Rattle }
import ./bus { window_left }
import ./scatter { scatter }

// An ellipse of the picture to fill with leaves.
data Clump { x: Int, y: Int, width: Int, height: Int }

// A leaf sprouts once the grip on its rattle is above `sprouts_at`.
pub data Leaf { x: Int, y: Int, turn: Int, size: F64, shade: Int, sprouts_at: Int }

// Each leaf has this many square units of a clump to itself.
const room_per_leaf = 680

const patches: List<List<Leaf>> = Rattle.all.map(rattle => clumps_of(rattle).flat_map(leaves_in))

// The grip is a percentage. Leaves climb a little way with it, and the rest come with the swallow.
pub view Patch(rattle: Rattle, grip: Int, is_swallowed: Bool) {
  <g class="patch-{rattle.name}">
    for index, leaf in patches[Int(rattle)] key index {
      if is_swallowed or grip > leaf.sprouts_at { <Sprig leaf={leaf}/> }
    }
  </g>
}

// Kudzu's leaves come in threes.
const leaflets = "M0 0C-16 8-12 24 0 33C12 24 16 8 0 0C-6-15-22-11-31 2C-20 13-6 13 0 0"
  + "C6-15 22-11 31 2C20 13 6 13 0 0V22M-21 1L0 0L21 1"

// The higher leaves wait their turn, so that a swallow sweeps up from the ground.
pub view Sprig(leaf: Leaf) {
  <g transform="translate({leaf.x} {leaf.y}) rotate({leaf.turn}) scale({leaf.size})">
    <path
      class="leaf"
      d={leaflets}
      fill="hsl({140 - leaf.shade / 2} 52% {25 + leaf.shade / 4}%)"
      style.animation-delay="{3 * max(leaf.sprouts_at - 100, 0)}ms"
    />
  </g>
}

fn clump(x: Int, y: Int, width: Int, height: Int) -> Clump { Clump { x, y, width, height } }

fn clumps_of(rattle: Rattle) -> List<Clump> {
  match rattle {
    :mirror => [
      clump(285, 480, 170, 60), clump(282, 370, 100, 190), clump(262, 262, 110, 90),
      clump(305, 195, 50, 90),
    ]
    :stop_arm => [clump(430, 480, 210, 60), clump(420, 395, 210, 140)]
    :drip => [clump(140, 480, 170, 60), clump(105, 410, 70, 130), clump(175, 350, 160, 75)]
    :fan => round_window(0)
    :lunchbox => below_window(1) + round_window(1)
    :bottle => below_window(2) + round_window(2)
    :buckle => [clump(800, 470, 90, 80), clump(840, 360, 190, 80)] + round_window(3)
    :spring => below_window(4) + [clump(1082, 345, 64, 350)] + round_window(4)
  }
}

fn below_window(window: Int) -> List<Clump> {
  middle = window_left(window) + 86
  [clump(middle, 480, 170, 60), clump(middle, 385, 180, 130)]
}

// The window itself stays clear, as a stage for its creature.
fn round_window(window: Int) -> List<Clump> {
  left = window_left(window)
  [clump(left + 140, 255, 22, 150), clump(left + 70, 165, 200, 66)]
}

// Leaves are set out like a sunflower's seeds, which covers evenly without looking like a grid.
fn leaves_in(area: Clump) -> List<Leaf> {
  count = area.width * area.height / room_per_leaf
  leaves = List.filled_by(count, index => {
    seed = area.x + 7 * area.y + index
    (angle, reach) = (0.382 * tau * F64(seed), ((F64(index) + 0.5) / F64(count)).sqrt() / 2.0)
    y = area.y + (reach * F64(area.height) * angle.sin()).to_int_clamped()
    Leaf {
      x: area.x + (reach * F64(area.width) * angle.cos()).to_int_clamped(),
      y,
      turn: (130.0 * scatter(seed, 1) - 65.0).to_int_clamped(),
      size: (0.75 + 0.45 * scatter(seed, 2)).round_to(2),
      shade: (100.0 * scatter(seed, 3)).to_int_clamped(),
      sprouts_at: max(515 - y, 0) * 5 / 4,
    }
  })

  // The dark leaves go underneath.
  leaves.sorted_by(leaf => leaf.shade)
}
