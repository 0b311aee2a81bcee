// A slow model of what taps cost. It looks back over a whole run of them, and pairs up the misses.
import ./buses { Bus }
import ./cast { Rattle }
import ./rhythm { Rhythm }
import ./tendril { Tendril }

// Gaps in steps of 40 ms often land on the edge of a window, and a nudge goes just past it.
data Gap { steps: Int, nudge: Int, has_frame: Bool } where 1 <= steps <= 16 and -1 <= nudge <= 1

// Times are doubled here, so that a note can go by between one millisecond and the next.
fn going_by(note: Int) -> Int { 2 * (note + 120) + 1 }

fn could_share(tap: Int, note: Int, taps: [Int]) -> Bool {
  (from, to) = (min(2 * tap, going_by(note)), max(2 * tap, going_by(note)))
  (tap - note).abs() <= 240 and not taps.any(other => from < 2 * other < to)
}

table phrase_length(bus: Bus) -> Int {
  :school => 16 * 160
  :church => 18 * 170
  :tour   => 14 * 150
}

fn modeled_turns(rhythm: Rhythm, start: Int, taps: [Int], now: Int) -> Int {
  var notes = List<Int>()
  for phrase in 0..=(now / phrase_length(rhythm.bus) + 1) {
    notes.append(rhythm.onsets.map(onset => phrase * phrase_length(rhythm.bus) + onset))
  }

  // Each change is when it happens, and what it does to the turns.
  var changes = List<(Int, Int)>(), strays = List<Int>()
  for tap in taps {
    if notes.find_where(note => (tap - note).abs() <= 120) is some(index) {
      _ = notes.remove(index)
      changes.push((2 * tap, 1))
    } else {
      strays.push(tap)
    }
  }

  notes.retain(note => going_by(note) < 2 * now)
  for tap in strays {
    match notes.find_where(note => could_share(tap, note, taps)) {
      some(index) => changes.push((min(2 * tap, going_by(notes.remove(index))), -1))
      none => changes.push((2 * tap, -1))
    }
  }

  changes.append(notes.map(note => (going_by(note), -1)))
  var turns = start
  for (_, change) in changes.sorted() { turns = (turns + change).clamp(0, 3 * rhythm.onsets.size) }
  turns
}

test "any taps cost what the model says, on every rattle, whenever frames come" (gaps: [Gap; 10]) {
  bus = each(Bus.school, :church, :tour)
  for rattle in Rattle.all {
    // Two phrases of hits lead up to time zero.
    var tendril = Tendril(rattle.rhythm(bus), -2 * phrase_length(bus))
    var taps = List<Int>()
    var now = -280
    while tendril.due < 0 { _ = tendril.tap(tendril.due) }
    start = tendril.turns
    for gap in gaps {
      if tendril.has_held_a_phrase() { break }
      now += 40 * gap.steps + gap.nudge
      if gap.has_frame {
        tendril.pass_time(now - 1)
        expect tendril.turns == modeled_turns(rattle.rhythm(bus), start, taps, now - 1)
      }

      tendril.pass_time(now)
      _ = tendril.tap(now)
      taps.push(now)
      expect tendril.turns == modeled_turns(rattle.rhythm(bus), start, taps, now)
    }
  }
}
