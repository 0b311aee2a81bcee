// A player who has their eyes shut, and goes only by what comes out of the fake speaker.
import test_tabs { BrowserTab, wait }
import ./rules/score { Voice }
import ./sound/fake_speaker { heard, times_of }

pub const mirror = Voice.rattle(:mirror)

// The fake's clock only moves between one `wait` and the next, so these two take short steps.
pub fn wait_until(time: Int) {
  while heard() < time { wait(Duration.from_ms(min(time - heard(), 100))) }
}

pub fn listen_for(time: Duration) { wait_until(heard() + time.ms()) }

// Waits until a voice's next note is on its way, and returns when it will be heard.
pub fn next_note(voice: Voice) -> Int {
  from = heard()
  for _ in 0..20 {
    if times_of(voice).first_where(at => at > from) is some(at) { return at }
    listen_for(200ms)
  }

  panic("the voice has stopped")
}

pub fn listen_to(voice: Voice, notes: Int) {
  for _ in 0..notes { wait_until(next_note(voice)) }
}

// Presses Space on each of a voice's next notes, as late as `lates` says. Returns the taps' times.
pub fn tap_along(tab: BrowserTab, voice: Voice, lates: [Int]) -> List<Int> {
  var taps = List<Int>()
  for late in lates {
    note = next_note(voice)
    wait_until(note + late)
    tab.press("space")
    taps.push(note + late)
    if late < 0 { wait_until(note) }
  }

  taps
}

pub fn tap_at(tab: BrowserTab, time: Int) {
  wait_until(time)
  tab.press("space")
}
