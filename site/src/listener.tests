// A fake speaker, and a player who has their eyes shut and goes only by what comes out of it.
import json
import test_tabs { BrowserTab, css, open_blank_tab, open_tab, wait }
import ./rules/buses { Bus }
import ./rules/cast { Rattle }
import ./rules/mix { Mix }
import ./rules/playhead { Reading }
import ./rules/score { Cue, Voice }
import ./sound/speaker { Speaker }

// Sound takes this long to reach the ear. It's more than a tap may be off by, so a page that judged
// taps by the wrong clock would fail every test.
pub const latency_ms = 180

pub const mirror = Voice.rattle(:mirror)

// A whole band, as it's saved and linked.
pub const full_band = "-20.650.1300.1950_600.930.1900_320.960.1600.2240_10.500.1000.1900.2300"
  + "_-60.480.990.1650.2000_300.850.1290.1700.2100_30.500.700.1100.1400.1800"
  + "_0.350.470.760.1500.1790.2200"

// In these two, the first creature is 1 ms late, the second 2 ms, and so on.
pub const full_church_band = "1.1021.1531.2551_512.1022.2042.2552_3.513.853.1533.2043"
  + "_4.344.1024.1534.2384_5.855.1365.2045.2385_346.856.1876.2386.2896"
  + "_7.347.517.1367.1877.2387_8.348.858.1028.1878.2388.2898"

pub const full_tour_band = "1.601.1201_602.1502.1802_303.903.1503.1803"
  + "_4.454.904.1204_5.305.755.1055.1805_156.606.906.1656.1956"
  + "_7.457.607.1357.1507.1807_8.308.458.758.1358.1508.1958"

pub table key_of(bus: Bus) -> Str {
  :school => "kudzu-band"
  :church => "kudzu-church-band"
  :tour   => "kudzu-tour-band"
}

// The first creatures of a bus's full band, as they're stored.
pub fn save_of(bus: Bus, won: Int) -> Text {
  band: Text = match bus {
    :school => full_band
    :church => full_church_band
    :tour => full_tour_band
  }

  json.quote(band.split('_').list()[..won].join("_"))
}

// Nothing provides this. Its calls are the record of what a test has done to the fake speaker.
port Mishap {
  move_clock(ms: Int)
  set_stopped(since: Int?)
}

pub data FakeSpeaker {}

pub FakeSpeaker is Speaker {
  fn wake(self) -> Bool {
    if stopped_since() is some(since) {
      Mishap.move_clock(since - page_time())
      Mishap.set_stopped(none)
    }

    true
  }

  fn read_clock(self) -> Reading {
    Reading {
      written: heard() + latency_ms,
      heard: heard() - 7,
      stamp: last_run() - 7,
      is_running: stopped_since() is none,
    }
  }

  fn play(self, _cue: Cue) {}
  fn set_mix(self, _mix: Mix) {}
  fn gust(self) {}
}

// A page test's clock starts at 09:00 on 2027-03-01, and its events are stamped from then.
fn page_time() -> Int { Clock.now().ms() - 1_803_891_600_000 }

fn stopped_since() -> Int? { (try Mishap.set_stopped.calls.last()).args.since }

// The page's time when the speaker was last running.
fn last_run() -> Int { stopped_since() else page_time() }

// The time on the speaker's clock that's reaching the ear.
pub fn heard() -> Int {
  last_run() + 12_345 + Mishap.move_clock.calls.sum(call => call.args.ms)
}

pub fn times_of(voice: Voice) -> List<Int> {
  cues = Speaker.play.calls.map(call => call.args.cue)
  cues.filter(cue => cue.voice == voice).map(cue => cue.at).sorted()
}

// Runs the steps, and returns the times of the notes that they cue for a voice.
pub fn notes_during(voice: Voice, steps: fn()) -> List<Int> {
  earlier = times_of(voice).size
  steps()
  times_of(voice)[earlier..]
}

pub fn last_mix() -> Mix {
  last = Speaker.set_mix.calls.last() else panic("nothing has been mixed")
  last.args.mix
}

pub fn volume_of(rattle: Rattle) -> Int { last_mix().rattles[Int(rattle)].volume }

// The fake's clock only moves between one `wait` and the next, so these two take short steps.
pub fn wait_until(time: Int) {
  while heard() < time { wait(Duration.from_ms(min(time - heard(), 100))) }
}

pub fn listen_for(time: Duration) { wait_until(heard() + time.ms()) }

// To the page, it's as if no frame had come in all this time.
pub fn stall_for(time: Duration) { Mishap.move_clock(time.ms()) }

// Stops the sound and its clock until the page wakes them, as a phone does when a call comes.
pub fn interrupt() { Mishap.set_stopped(page_time()) }

// Waits until a voice's next note is on its way, and returns when it will be heard.
pub fn next_note(voice: Voice) -> Int {
  from = heard()
  for _ in 0..20 {
    if times_of(voice).first_where(at => at > from) is some(at) { return at }
    listen_for(200ms)
  }

  panic("the voice has stopped")
}

// Presses Space on each of a voice's next notes, as late as `lates` says. Returns the taps' times.
pub fn tap_along(tab: BrowserTab, voice: Voice, lates: [Int]) -> List<Int> {
  var taps = List<Int>()
  for late in lates {
    note = next_note(voice)
    wait_until(note + late)
    tab.press("space")
    taps.push(note + late)
    if late < 0 { wait_until(note) }
  }

  taps
}

pub fn heading(tab: BrowserTab) -> Text { tab.texts(css(".caption h2")).join("") }

pub fn shown_bus(tab: BrowserTab) -> Bus {
  picture = tab.attribute(css(".scene"), "aria-label") else ""
  Bus.all.first_where(bus => picture.starts_with("An old {bus.name} bus"))
    else panic("no bus shows")
}

pub fn progress(tab: BrowserTab) -> List<Text> { tab.texts(css(".buses small")) }

pub fn turns(tab: BrowserTab) -> Int { tab.count(css(".turn.done")) }

pub fn wait_for_heading(tab: BrowserTab, text: Str) {
  for _ in 0..60 {
    if heading(tab) == text { return }
    listen_for(200ms)
  }

  panic("the page says \"{heading(tab)}\", and not \"{text}\"")
}

pub fn open_game(address: Str = "/") -> BrowserTab {
  tab = open_tab(address)
  tab.set_frame_rate(5)
  tab
}

// Opens the page for someone who has already won the first creatures of a bus's full band.
pub fn open_saved_game(won: Int, bus: Bus = :school) -> BrowserTab {
  tab = open_game()
  tab.store(:unsent, key_of(bus), save_of(bus, won))
  for _ in 0..Int(bus) { tab.press("right") }
  tab.reload()
  tab
}

// Opens the school bus on a touch screen, whose buttons are larger.
pub fn open_on_phone(width: Int, height: Int, won: Int = 0) -> BrowserTab {
  tab = open_blank_tab()
  tab.add_touch_screen()
  tab.resize(width, height)
  tab.visit("/")
  tab.set_frame_rate(5)
  tab.store(:unsent, key_of(:school), save_of(:school, won))
  tab
}

// Starts a game, and listens to the count-in's knocks of the mirror.
pub fn start_game(bus: Bus = :school) -> BrowserTab {
  tab = open_game()
  for _ in 0..Int(bus) { tab.press("right") }
  tab.click("Start creeping")
  listen_to(mirror, Rattle.mirror.rhythm(bus).onsets.size)
  tab
}

pub fn listen_to(voice: Voice, notes: Int) {
  for _ in 0..notes { wait_until(next_note(voice)) }
}
