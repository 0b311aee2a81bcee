import test_tabs { BrowserTab, css, wait }
import ./listener { listen_for, listen_to, mirror, tap_along }
import ./onlooker { heading, progress, shown_bus, turns, wait_for_heading }
import ./rules/buses { Bus }
import ./rules/score { Cue, all_voices }
import ./sample_bands { full_band, full_tour_band, key_of, save_of }
import ./sound/fake_speaker { FakeSpeaker, band_volumes, effect_count, heard, times_of, volume_of }
import ./sound/speaker { Speaker }
import ./visitor { open_game, open_saved_game, start_game }

with test_tabs, Speaker = FakeSpeaker {}

fn is_on(tab: BrowserTab) -> Bool {
  match tab.attribute(css(`[role="switch"]`), "aria-checked") else "" {
    "true" => true
    "false" => false
    else => panic("the switch doesn't say whether it's on")
  }
}

test "Up turns the switch on, Down turns it off, a press flips it, and the game still waits" {
  tab = open_game()
  var states = [is_on(tab)].list()
  for key in ["down", "alt+up", "up", "up", "ctrl+down", "meta+down", "down"] {
    tab.press(key)
    states.push(is_on(tab))
  }

  expect states == [false, false, false, true, true, true, true, false]
  tab.click("Loud band")
  expect is_on(tab)
  tab.press_in("Loud band", each("space", "enter"))
  expect not is_on(tab) and tab.is_visible("Start creeping") and Speaker.wake.calls.is_empty()
}

test "the arrows leave the switch alone while a dialog is open" {
  (opener, closer) = each(("Sound check", "Close"), ("Start over", "Cancel"))
  (before, during) = each(("up", "down"), ("down", "up"))
  tab = open_saved_game(1)
  tab.press(before)
  tab.click(opener)
  tab.press(during)
  tab.click(css("dialog h2"))
  tab.press(during)
  tab.click(closer)
  expect is_on(tab) == (before == "up")
  tab.press(during)
  expect is_on(tab) == (during == "up")
}

test "a friend's link has no switch, and leaves the setting as it was" {
  (at_home, visiting) = each(("up", "down"), ("down", "up"))
  tab = open_game()
  tab.press(at_home)
  tab.visit("/?band={full_band}")
  tab.press(visiting)
  expect not tab.is_visible("Loud band") and heading(tab) == "Someone has grown you a band"
  tab.click("Grow your own")
  expect tab.is_visible("Loud band") and is_on(tab) == (at_home == "up")
}

test "a link that has lost its band shows your own bus, with the switch" {
  tab = open_game("/?bus=tour")
  tab.press("up")
  expect is_on(tab)
}

test "a setting that can't be read is off, and costs no band" {
  tab = open_game()
  for bus in Bus.all { tab.store(:unsent, key_of(bus), save_of(bus, Int(bus) + 2)) }
  tab.press("up")
  tab.store(:local, "kudzu-loud-band", each("junk", "", "1", `"true"`, "null"))
  tab.reload()
  expect not is_on(tab) and progress(tab) == ["2 of 8", "3 of 8", "4 of 8"]
  tab.press("up")
  tab.reload()
  expect is_on(tab)
  for bus in Bus.all {
    expect tab.stored(:unsent, key_of(bus)) == save_of(bus, Int(bus) + 2)
  }
}

test "tabs share the setting, and the last press in any of them is the one that's kept" {
  (first, second) = (open_game(), open_game())
  first.press("up")
  second.reload()
  expect is_on(second)

  // The first tab hasn't heard of this, and still shows the switch as on.
  first.store(:local, "kudzu-loud-band", "false", is_heard: false)
  first.press("up")
  second.reload()
  expect is_on(second)
  second.press("down")
  first.reload()
  expect not is_on(first)
}

test "the switch works even if there's no room to save it" {
  tab = open_game()
  tab.set_storage_full(true)
  tab.press("up")
  expect is_on(tab)
}

// The faders move with each frame, and these tests have five frames a second.
fn await_frame() { listen_for(200ms) }

fn press_and_listen(tab: BrowserTab, key: Str) {
  tab.press(key)
  await_frame()
}

test "the switch turns the bullfrog up and down, and leaves the stop arm and its turn alone" {
  set_time_limit(120s)
  tab = start_game()
  expect not is_on(tab)
  _ = tap_along(tab, mirror, [0; 16])
  wait_for_heading(tab, "Tap along with the creaking stop arm")
  expect band_volumes(1) == [28] and volume_of(:stop_arm) == 95
  press_and_listen(tab, "up")
  expect band_volumes(1) == [55] and volume_of(:stop_arm) == 95
  _ = tap_along(tab, :rattle(:stop_arm), [0])
  expect band_volumes(1) == [49] and volume_of(:stop_arm) == 89
  tab.set_frame_rate(60)
  wait(200ms)
  for (key, volume) in [("up", 49), ("down", 26)] {
    tab.press(key)
    wait(20ms)
    expect band_volumes(1) == [volume] and volume_of(:stop_arm) == 89 and turns(tab) == 1
  }

  expect times_of(:effect(:slip)).is_empty()
}

test "a touch on the switch isn't a tap, and doesn't let go of a phrase that's being held" {
  set_time_limit(120s)
  tab = open_saved_game(2)
  tab.press("space")
  wait_for_heading(tab, "Tap along with the drip on the bonnet")
  _ = tap_along(tab, :rattle(:drip), [0; 12])
  var taps = tap_along(tab, :rattle(:drip), [-30, 10])
  expect band_volumes(2) == [15, 15]
  effects = effect_count()
  tab.tap("Loud band")
  await_frame()
  expect band_volumes(2) == [60, 60] and volume_of(:drip) == 0 and effect_count() == effects
  taps.append(tap_along(tab, :rattle(:drip), [50, -70]))
  expect heading(tab) == "Swallowed!" and band_volumes(3) == [45, 45, 100]
  listen_for(5s)
  expect times_of(:creature(:field_cricket))[..8]
    == taps.map(at => at + 2560) + taps.map(at => at + 5120)
}

test "the setting outlasts a change of bus, a reload and Start over" {
  set_time_limit(120s)
  tab = open_game()
  tab.press("up")
  expect is_on(tab) and tab.is_visible("Start creeping")
  tab.press("right")
  tab.reload()
  expect shown_bus(tab) == :church and is_on(tab)
  tab.press("space")
  listen_to(mirror, 4)
  _ = tap_along(tab, mirror, [0; 16])
  wait_for_heading(tab, "Tap along with the creaking stop arm")
  expect band_volumes(1) == [60]
  tab.click("Start over")
  tab.click("Clear the bus")
  expect is_on(tab) and progress(tab) == ["0 of 8", "0 of 8", "0 of 8"]
}

test "the switch doesn't end a pause, and the count-in has the band up, but under the rattle" {
  set_time_limit(120s)
  (hits, lead, band) = each((2, 83, 43), (7, 53, 20), (9, 39, 20))
  tab = open_saved_game(1)
  tab.press("space")
  wait_for_heading(tab, "Tap along with the creaking stop arm")
  _ = tap_along(tab, :rattle(:stop_arm), List.filled(hits, 0))
  tab.press("escape")
  if hits == 2 { tab.click("Loud band") } else { tab.press("up") }
  listen_for(1s)
  expect heading(tab) == "Paused"
  tab.press("space")
  listen_to(:rattle(:stop_arm), 1)
  expect heading(tab) == "Listen…" and turns(tab) == hits
  expect volume_of(:stop_arm) == lead and band_volumes(1) == [band]
}

test "a loud band gives way to the spring, comes up once it's silent, and gives way to its count-in" {
  set_time_limit(120s)
  tab = open_saved_game(7)
  for key in ["up", "space"] { tab.press(key) }
  wait_for_heading(tab, "Tap along with the spring in the last seat")
  listen_to(:rattle(:spring), 7)
  expect volume_of(:spring) == 70 and band_volumes(7) == [52; 7]
  _ = tap_along(tab, :rattle(:spring), [0; 21])
  expect volume_of(:spring) == 0 and band_volumes(7) == [60; 7]
  tab.press("escape")
  listen_for(1s)
  tab.press("space")
  listen_to(:rattle(:spring), 1)
  expect heading(tab) == "Listen…" and volume_of(:spring) == 29 and band_volumes(7) == [21; 7]
}

test "the last solo, the horn, the party and the link are the same either way" {
  set_time_limit(120s)
  tab = open_saved_game(8, bus: :tour)
  for key in ["up", "space"] { tab.press(key) }
  for (text, volumes) in [
    ("The band is warming up", List.filled(7, 45) + [100]),
    ("…toot", List.filled(8, 15)),
    ("The bus is yours", List.filled(8, 75)),
  ] {
    wait_for_heading(tab, text)
    for key in ["down", "up"] {
      press_and_listen(tab, key)
      expect band_volumes(8) == volumes
    }
  }

  tab.click("Give the katydid a solo")
  for key in ["up", "down"] {
    press_and_listen(tab, key)
    expect band_volumes(8) == [15, 100, 15, 15, 15, 15, 15, 15]
    tab.click("Copy a link to your band")
    expect (tab.copied() else "").ends_with("/?bus=tour&band={full_tour_band}")
  }
}

// Swallows the drip, pressing one of these keys after each tap. Returns all that has sounded, timed
// from the start, and the band that was saved.
fn swallow_drip(keys: [Str]) -> (List<Cue>, Text?) {
  tab = open_saved_game(2)
  (earlier, start) = (Speaker.play.calls.size, heard())
  tab.press("space")
  listen_for(8s)
  for hit in 0..16 {
    _ = tap_along(tab, :rattle(:drip), [5 * hit])
    tab.press(keys[hit % keys.size])
  }

  listen_for(3s)
  expect heading(tab) == "Swallowed!"
  saved = tab.stored(:unsent, key_of(:school))
  tab.close()

  // Which cues are handed over together depends on where the frames fall.
  cues = Speaker.play.calls[earlier..]
    .map(call => call.args.cue)
    .filter(cue => cue.at < heard())
    .sorted_by(cue => (cue.at, all_voices.find(cue.voice) else panic("every voice is listed")))
  (cues.map(cue => Cue { ..cue, at: cue.at - start }), saved)
}

test "flipping the switch all through a rattle changes no note, and saves the same band" {
  set_time_limit(120s)
  expect swallow_drip(["down"]) == swallow_drip(["up", "down"])
}
