// One phrase drawn from left to right, with a ring for each of a rattle's notes and a mark for each
// tap.
import ../rules/cast { Rattle }
import ../rules/rhythm { Rhythm }
import ../rules/takes { onset_of }
import ../rules/tendril { Tendril, window_ms }
import ../session

// The strip begins with the earliest hit on the downbeat. It's longer than a phrase if that leaves
// no room for the latest hit on the bus's last note.
live last_onset = Rattle.all.flat_map(rattle => rattle.rhythm(session.bus).onsets).max() else 0
live length_ms = max(session.bus.phrase_ms, @last_onset + 2 * window_ms)

fn x_of(onset: Int) -> F64 {
  (F64(640 * (onset + window_ms)) / F64(@length_ms)).round_to(2)
}

// A tap's mark has faded a beat before its note comes round again.
fn freshness(age: Int) -> F64 {
  life = session.bus.phrase_ms - session.bus.beat_start(1)
  (2.5 - 2.5 * F64(age) / F64(life)).clamp(0.0, 1.0)
}

// The rings fade as the rattle is muffled, so the eyes are told no more than the ears.
pub view Attempt(rattle: Rattle) {
  live grip = session.game.grip(rattle)

  <Phrase label="The rhythm of the {rattle.title}, and your latest taps">
    if @grip < 100 {
      <Rings rattle={rattle} opacity={1.0 - F64(@grip) / 150.0}/>
    }
    for index, tap in session.recent_taps key index {
      <g opacity={freshness(session.now - tap.at)}>
        if tap.is_hit { <Hit onset={tap.onset}/> } else { <Miss onset={tap.onset}/> }
      </g>
    }
  </Phrase>
}

pub view Recording(rattle: Rattle, song: Rhythm) {
  <Phrase label="Your taps, beside the rhythm of the {rattle.title}">
    <Rings rattle={rattle} opacity={0.45}/>
    for index, onset in song.onsets key index { <Hit onset={onset}/> }
  </Phrase>
}

view Phrase(label: Str, children: view()) {
  <svg class="phrase" viewBox="0 -22 640 44" role="img" aria-label={label}>
    <path class="runner" d="M0 0H640"/>
    for beat in 0..session.bus.beat_count() {
      <path class="runner" d="M{x_of(session.bus.beat_start(beat))} -7v14"/>
    }
    children()
    <circle class="now" cx={x_of(onset_of(session.bus, session.now, 0))} r="5"/>
  </svg>
}

view Rings(rattle: Rattle, opacity: F64) {
  for onset in rattle.rhythm(session.bus).onsets {
    <circle class="ring" cx={x_of(onset)} r="16" opacity={opacity}/>
  }
}

view Hit(onset: Int) {
  <path class="hit" transform="translate({x_of(onset)})" d="M0 13C-15 5-9-7 0-16C9-7 15 5 0 13V-7"/>
}

view Miss(onset: Int) {
  <path class="miss" transform="translate({x_of(onset)})" d="M-7-7L7 7M7-7L-7 7"/>
}

// A coil for each turn of the tendril, and then a berry for each note of the phrase to hold.
pub view Tightness(tendril: Tendril) {
  notes = tendril.rhythm.onsets.size

  <div
    class="tightness"
    role="progressbar"
    aria-label="Hits toward swallowing it"
    aria-valuemax={tendril.most_turns() + notes}
    aria-valuenow={tendril.turns + tendril.held.size}
  >
    for turn in 0..tendril.most_turns() { <i class="turn" class.done={turn < tendril.turns}></i> }
    for note in 0..notes {
      <i class="berry" class.done={note < tendril.held.size}></i>
    }
  </div>
}
