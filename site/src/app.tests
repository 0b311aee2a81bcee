import test_tabs { css, wait }
import ./listener { listen_for, listen_to, mirror, next_note, tap_along, wait_until }
import ./onlooker { heading, held_notes, turns, wait_for_heading }
import ./rules/playhead { Reading }
import ./rules/score { Voice }
import ./sample_bands { full_band }
import ./sound/fake_speaker {
  FakeSpeaker, heard, interrupt, latency_ms, notes_during, stall_for, times_of, volume_of,
}
import ./sound/speaker { Speaker }
import ./visitor { open_game, open_saved_game, start_game }

with test_tabs, Speaker = FakeSpeaker {}

test "the mirror is muffled, held from memory and swallowed, and the bullfrog sings it back" {
  tab = start_game()
  expect heading(tab) == "Listen…" and volume_of(:mirror) == 100
  _ = tap_along(tab, mirror, [0; 6])
  expect heading(tab) == "Tap along with the loose mirror" and volume_of(:mirror) == 71
  _ = tap_along(tab, mirror, [0; 6])
  expect heading(tab) == "Now from memory" and volume_of(:mirror) == 0
  taps = tap_along(tab, mirror, [-50, 20, 120, -120])
  expect heading(tab) == "Swallowed!"
  wait_for_heading(tab, "Tap along with the creaking stop arm")
  expect times_of(:creature(:bullfrog))[..8]
    == taps.map(at => at + 2560) + taps.map(at => at + 5120)
}

test "a creature sings its first note, even if that comes hard on the swallow" {
  set_time_limit(120s)
  tab = open_saved_game(3)
  tab.click("Start creeping")
  wait_for_heading(tab, "Tap along with the driver's fan")
  taps = tap_along(tab, :rattle(:fan), [0; 20])
  listen_for(3s)
  expect times_of(:creature(:green_frog))[..5] == taps[15..].map(at => at + 2560)
}

test "a miss from memory brings the rattle back" {
  tab = start_game()
  _ = tap_along(tab, mirror, [0; 15])
  if each(true, false) { _ = tap_along(tab, mirror, [-121]) } else { listen_for(1100ms) }
  expect heading(tab) == "Tap along with the loose mirror" and volume_of(:mirror) == 48
}

test "each tap is answered by a sound that says how it went" {
  tab = start_game()
  tab.press("space")
  _ = tap_along(tab, mirror, [0])
  tab.press("space")
  _ = tap_along(tab, mirror, [0; 16])
  counts = [
    Voice.effect(:rustle), :effect(:slip), :effect(:pluck), :effect(:chime), :effect(:gulp),
  ].map(voice => times_of(voice).size)
  expect counts == [1, 1, 15, 1, 1]
}

test "a pause stops the sound, keeps the tendril, and ends with a count-in" {
  set_time_limit(120s)
  tab = start_game()
  _ = tap_along(tab, mirror, [0; 6])
  match each("button", "key", "hidden") {
    "button" => tab.click("Pause")
    "key" => tab.press("escape")
    else => tab.hide()
  }

  paused_at = heard()
  listen_for(1m)
  tab.show()
  expect heading(tab) == "Paused" and times_of(mirror).all(at => at < paused_at + 600)
  tab.press("space")
  listen_to(mirror, 4)
  expect heading(tab) == "Listen…"
  _ = tap_along(tab, mirror, [0; 10])
  expect heading(tab) == "Swallowed!"
}

test "a phrase that's held across a pause is sung back in one piece" {
  set_time_limit(120s)
  tab = start_game()
  _ = tap_along(tab, mirror, [0; 12])
  _ = tap_along(tab, mirror, [-30, 10])
  tab.press("escape")
  listen_for(each(0ms, 4321ms))
  tab.press("space")
  listen_to(mirror, 4)
  _ = tap_along(tab, mirror, [50, -70])
  expect tab.stored(:unsent, "kudzu-band") == `"-30.650.1330.1850"`
}

test "a tight rattle comes back for a count-in, and then it's silent again" {
  set_time_limit(120s)
  tab = start_game()
  _ = tap_along(tab, mirror, [0; 13])
  tab.press("escape")
  tab.press("space")
  for _ in 0..4 {
    wait_until(next_note(mirror) - latency_ms)
    expect heading(tab) == "Listen…" and volume_of(:mirror) == 42
    listen_to(mirror, 1)
  }

  wait_until(next_note(mirror))
  expect volume_of(:mirror) == 0
}

test "a pause just after a solo is counted in by the rattle, and not by the solo again" {
  set_time_limit(120s)
  tab = open_saved_game(3)
  tab.click("Start creeping")
  wait_for_heading(tab, "Tap along with the driver's fan")
  _ = tap_along(tab, :rattle(:fan), [0; 2])
  tab.press("escape")
  listen_for(1s)
  tab.press("space")
  listen_to(:rattle(:fan), 1)
  expect heading(tab) == "Listen…" and volume_of(:fan) == 79
}

test "a late tap on a count-in's last note isn't taken for the note that's due" {
  set_time_limit(120s)
  tab = open_saved_game(6)
  tab.click("Start creeping")
  wait_for_heading(tab, "Tap along with the swinging buckle")

  // The pause comes between the buckle's two notes that are a step apart.
  _ = tap_along(tab, :rattle(:buckle), [60; 7])
  tab.press("escape")
  listen_for(1s)
  tab.press("space")
  _ = tap_along(tab, :rattle(:buckle), [60; 7])
  expect times_of(:effect(:slip)).is_empty() and turns(tab) == 8
}

test "a page that stalls costs no turns, and counts the player in again" {
  set_time_limit(120s)
  tab = start_game()
  _ = tap_along(tab, mirror, [0; 10])
  stall_for(5s)
  if each(true, false) { tab.press("space") }
  listen_to(mirror, 4)
  expect turns(tab) == 10 and heading(tab) == "Listen…"
  _ = tap_along(tab, mirror, [0; 6])
  expect heading(tab) == "Swallowed!"
}

test "a stall that misses a knock of a count-in starts it again, and a shorter one keeps its beat" {
  set_time_limit(120s)
  tab = start_game()
  _ = tap_along(tab, mirror, [0; 12])
  _ = tap_along(tab, mirror, [-30, 10])
  tab.press("escape")
  tab.press("space")
  first_knock = Speaker.read_clock().written + 400
  stall = each(2200ms, 200ms)
  stall_for(stall)
  knocks = notes_during(mirror, () => listen_to(mirror, 4))[..4]
  expect knocks.map(at => at - knocks[0]) == [0, 640, 1280, 1920]
  expect (knocks[0] == first_knock) == (stall == 200ms)
  expect heading(tab) == "Listen…" and held_notes(tab) == 2
  _ = tap_along(tab, mirror, [50, -70])
  expect tab.stored(:unsent, "kudzu-band") == `"-30.650.1330.1850"`
}

test "the tap that brings the sound back after a call isn't a miss, and there's a count-in" {
  set_time_limit(120s)
  tab = start_game()
  _ = tap_along(tab, mirror, [0; 14])
  interrupt()
  wait(3s)
  tab.press("space")
  expect times_of(:effect(:slip)).is_empty()
  listen_to(mirror, 4)
  _ = tap_along(tab, mirror, [0; 2])
  expect heading(tab) == "Swallowed!"
}

test "the horn still toots if the page stalls when it's due" {
  set_time_limit(120s)
  tab = open_saved_game(8)
  tab.click("Strike up the band")
  listen_for(7s)
  stall_for(2s)
  wait_for_heading(tab, "The bus is yours")
  expect times_of(:effect(:horn)).size == 1
}

test "the bullfrog keeps its loop through a minute of fumbling" {
  set_time_limit(120s)
  tab = start_game()
  taps = tap_along(tab, mirror, [33; 16])
  for _ in 0..60 {
    listen_for(1013ms)
    tab.press("space")
  }

  expect times_of(:creature(:bullfrog))[..90] == List.filled_by(90, n => taps[15] + 640 * (n + 1))
}

test "a browser with no sound is told so" {
  tab = open_game()
  Speaker.wake.answer_next(false)
  tab.click("Start creeping")
  expect heading(tab) == "This browser can't make sound"
}

test "the last seat brings one toot, even with a pause, and then a link to the band" {
  set_time_limit(120s)
  tab = open_saved_game(7)
  tab.click("Start creeping")
  wait_for_heading(tab, "Tap along with the spring in the last seat")
  _ = tap_along(tab, :rattle(:spring), [5; 28])
  expect times_of(:effect(:horn)).is_empty() and not tab.is_visible("Copy a link to your band")
  wait_for_heading(tab, "…toot")
  expect tab.count(css(".toot")) == 1
  tab.press("escape")
  tab.press("space")
  wait_for_heading(tab, "The bus is yours")
  listen_for(6s)
  expect times_of(:effect(:horn)).size == 1 and tab.count(css(".toot")) == 0
  tab.click("Copy a link to your band")
  link = tab.copied() else ""
  expect link.ends_with("/?band={full_band.cut_last('_').0}_5.325.485.805.1445.1765.2245")
}

test "after the briefest pause, the count-in waits for the notes that were on their way" {
  tab = start_game()
  _ = tap_along(tab, mirror, [0; 2])
  listen_for(400ms)
  last_cued = Speaker.play.calls.map(call => call.args.cue.at).max() else 0
  tab.press("escape")
  cued_count = Speaker.play.calls.size
  tab.press("space")
  listen_for(1s)
  expect Speaker.play.calls[cued_count..].all(call => call.args.cue.at > last_cued)
  expect tab.count(css(".hit")) == 0
}

test "pressing things at random breaks nothing" {
  set_time_limit(120s)
  tab = open_saved_game(each(0, 3, 8))
  tab.run_random_steps(40)
  expect tab.count(css(".scene")) == 1
}

test "the game and the whole band fit a phone, either way up" {
  set_time_limit(120s)
  tab = open_saved_game(7)
  tab.click("Start creeping")
  for (width, height) in [(360, 640), (844, 360)] {
    tab.resize(width, height)
    expect not tab.overflows_horizontally(css("html"))
    expect tab.bounding_box(css("main")).height == F64(height)
  }
}

test "a tap that was in time still counts if it's slow to reach the page" {
  tab = start_game()
  listen_to(mirror, 1)
  tab.set_frame_rate(60)
  listen_for(210ms)
  reading = Speaker.read_clock()
  Speaker.read_clock.answer_next(Reading { ..reading, heard: reading.heard - 95 })
  tab.press("space")
  expect turns(tab) == 1
}
