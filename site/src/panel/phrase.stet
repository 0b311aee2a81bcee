// One phrase drawn from left to right, with a ring for each of a rattle's notes and a mark for each
// tap.
import ../rules/cast { Rattle }
import ../rules/rhythm { Rhythm }
import ../rules/takes { onset_of }
import ../rules/tendril { Tendril, window_ms }
import ../session

fn x_of(time: Int) -> F64 { F64(onset_of(session.bus, time, 0) + window_ms) / 4.0 }

// The rings fade as the rattle is muffled, so the eyes are told no more than the ears.
pub view Attempt(rattle: Rattle) {
  live grip = session.game.grip(rattle)

  <Phrase label="The rhythm of the {rattle.title}, and your latest taps">
    if @grip < 100 {
      <Rings rattle={rattle} opacity={1.0 - F64(@grip) / 150.0}/>
    }
    for index, tap in session.recent_taps key index {
      <g
        opacity={
          (
            2.5
              - 2.5 * F64(session.now - tap.at)
                / F64(session.bus.phrase_ms - session.bus.beat_start(1))
          ).clamp(0.0, 1.0)
        }
      >
        if tap.is_hit { <Hit time={tap.at}/> } else { <Miss time={tap.at}/> }
      </g>
    }
  </Phrase>
}

pub view Recording(rattle: Rattle, song: Rhythm) {
  <Phrase label="Your taps, beside the rhythm of the {rattle.title}">
    <Rings rattle={rattle} opacity={0.45}/>
    for index, onset in song.onsets key index { <Hit time={onset}/> }
  </Phrase>
}

view Phrase(label: Str, children: view()) {
  <svg class="phrase" viewBox="0 -22 640 44" role="img" aria-label={label}>
    <path class="runner" d="M0 0H640"/>
    for beat in 0..session.bus.beat_count() {
      <path class="runner" d="M{x_of(session.bus.beat_start(beat))} -7v14"/>
    }
    children()
    <circle class="now" cx={x_of(session.now)} r="5"/>
  </svg>
}

view Rings(rattle: Rattle, opacity: F64) {
  for onset in rattle.rhythm(session.bus).onsets {
    <circle class="ring" cx={x_of(onset)} r="16" opacity={opacity}/>
  }
}

view Hit(time: Int) {
  <path class="hit" transform="translate({x_of(time)})" d="M0 13C-15 5-9-7 0-16C9-7 15 5 0 13V-7"/>
}

view Miss(time: Int) {
  <path class="miss" transform="translate({x_of(time)})" d="M-7-7L7 7M7-7L-7 7"/>
}

// A coil for each turn of the tendril, and then a berry for each note of the phrase to hold.
pub view Tightness(tendril: Tendril) {
  notes = tendril.rhythm.onsets.size

  <div
    class="tightness"
    role="progressbar"
    aria-label="Hits toward swallowing it"
    aria-valuemax={tendril.most_turns() + notes}
    aria-valuenow={tendril.turns + tendril.held.size}
  >
    for turn in 0..tendril.most_turns() { <i class="turn" class.done={turn < tendril.turns}></i> }
    for note in 0..notes {
      <i class="berry" class.done={note < tendril.held.size}></i>
    }
  </div>
}
