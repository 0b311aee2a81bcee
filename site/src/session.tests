// Pauses, freezes, calls and the count-ins that follow them, played by ear on the whole page.
import test_tabs { css, wait }
import ./listener { listen_for, listen_to, mirror, next_note, tap_along, tap_at, wait_until }
import ./onlooker { heading, held_notes, turns, turns_at, wait_for_heading }
import ./rules/playhead { Reading }
import ./rules/score { Effect }
import ./sound/fake_speaker {
  FakeSpeaker, band_volumes, heard, interrupt, latency_ms, notes_during, stall_for, times_of,
  volume_of,
}
import ./sound/speaker { Speaker }
import ./visitor { open_saved_game, start_game }

with test_tabs, Speaker = FakeSpeaker {}

test "a pause stops the sound, keeps the tendril, and ends with a count-in" {
  set_time_limit(120s)
  tab = start_game()
  _ = tap_along(tab, mirror, [0; 6])
  match each("button", "key", "hidden") {
    "button" => tab.click("Pause")
    "key" => tab.press("escape")
    else => tab.hide()
  }

  paused_at = heard()
  listen_for(1m)
  tab.show()
  expect heading(tab) == "Paused" and times_of(mirror).all(at => at < paused_at + 600)
  tab.press("space")
  listen_to(mirror, 4)
  expect heading(tab) == "Listen…"
  _ = tap_along(tab, mirror, [0; 10])
  expect heading(tab) == "Swallowed!"
}

test "a phrase that's held across a pause is sung back in one piece" {
  set_time_limit(120s)
  tab = start_game()
  _ = tap_along(tab, mirror, [0; 12])
  _ = tap_along(tab, mirror, [-30, 10])
  tab.press("escape")
  listen_for(each(0ms, 4321ms))
  tab.press("space")
  listen_to(mirror, 4)
  _ = tap_along(tab, mirror, [50, -70])
  expect tab.stored(:unsent, "kudzu-band") == `"-30.650.1330.1850"`
}

test "a tight rattle comes back for a count-in, and then it's silent again" {
  set_time_limit(120s)
  tab = start_game()
  _ = tap_along(tab, mirror, [0; 13])
  tab.press("escape")
  tab.press("space")
  for _ in 0..4 {
    wait_until(next_note(mirror) - latency_ms)
    expect heading(tab) == "Listen…" and volume_of(:mirror) == 42
    listen_to(mirror, 1)
  }

  wait_until(next_note(mirror))
  expect volume_of(:mirror) == 0
}

test "a pause just after a solo is counted in by the rattle, and not by the solo again" {
  set_time_limit(120s)
  tab = open_saved_game(3)
  tab.click("Start creeping")
  wait_for_heading(tab, "Tap along with the driver's fan")
  _ = tap_along(tab, :rattle(:fan), [0; 2])
  tab.press("escape")
  listen_for(1s)
  tab.press("space")
  listen_to(:rattle(:fan), 1)
  expect heading(tab) == "Listen…" and volume_of(:fan) == 79
}

test "after the briefest pause, the count-in waits for the notes that were on their way" {
  tab = start_game()
  _ = tap_along(tab, mirror, [0; 2])
  listen_for(400ms)
  last_cued = Speaker.play.calls.map(call => call.args.cue.at).max() else 0
  tab.press("escape")
  cued_count = Speaker.play.calls.size
  tab.press("space")
  listen_for(1s)
  expect Speaker.play.calls[cued_count..].all(call => call.args.cue.at > last_cued)
  expect tab.count(css(".hit")) == 0
}

test "a late tap on a count-in's last note isn't taken for the note that's due" {
  set_time_limit(120s)
  tab = open_saved_game(6)
  tab.click("Start creeping")
  wait_for_heading(tab, "Tap along with the swinging buckle")

  // The pause comes between the buckle's two notes that are a step apart.
  _ = tap_along(tab, :rattle(:buckle), [60; 7])
  tab.press("escape")
  listen_for(1s)
  tab.press("space")
  _ = tap_along(tab, :rattle(:buckle), [60; 7])
  expect times_of(:effect(:slip)).is_empty() and turns(tab) == 8
}

// The buckle's last note in this count-in is 160 ms before the one that's due.
test "after a count-in that's sat out, an early tap may be taken for its last note" {
  set_time_limit(120s)
  (early, answer, left, held) = each((50, Effect.rustle, 17, 0), (30, :pluck, 18, 3))
  tab = open_saved_game(6)
  tab.press("space")

  // The band warms up for three phrases, and the hits begin with the buckle's next note.
  listen_to(:rattle(:buckle), 18)
  _ = tap_along(tab, :rattle(:buckle), [0; 20])
  tab.press("escape")
  listen_for(1s)
  tab.press("space")
  listen_to(:rattle(:buckle), 6)
  note = heard() + 160
  expect notes_during(:effect(answer), () => tap_at(tab, note - early)).size == 1
  expect turns_at(tab, note + 400) == left and held_notes(tab) == held
  expect times_of(:effect(:slip)).is_empty()
}

test "a singer's solo outlasts a pause, but not a trip to another bus" {
  set_time_limit(120s)
  tab = open_saved_game(8)
  tab.press("space")
  wait_for_heading(tab, "The bus is yours")
  tab.click("Give the katydid a solo")
  for key in ["escape", "space"] { tab.press(key) }
  listen_for(3s)
  expect band_volumes(8) == [15, 100, 15, 15, 15, 15, 15, 15]
  expect times_of(:effect(:horn)).size == 1
  for key in ["right", "left", "space"] { tab.press(key) }
  wait_for_heading(tab, "The bus is yours")
  expect band_volumes(8) == List.filled(8, 75)
}

test "a page that stalls costs no turns, and counts the player in again" {
  set_time_limit(120s)
  tab = start_game()
  _ = tap_along(tab, mirror, [0; 10])
  stall_for(5s)
  if each(true, false) { tab.press("space") }
  listen_to(mirror, 4)
  expect turns(tab) == 10 and heading(tab) == "Listen…"
  _ = tap_along(tab, mirror, [0; 6])
  expect heading(tab) == "Swallowed!"
}

test "a stall that misses a knock of a count-in starts it again, and a shorter one keeps its beat" {
  set_time_limit(120s)
  tab = start_game()
  _ = tap_along(tab, mirror, [0; 12])
  _ = tap_along(tab, mirror, [-30, 10])
  tab.press("escape")
  tab.press("space")
  first_knock = Speaker.read_clock().written + 400
  stall = each(2200ms, 200ms)
  stall_for(stall)
  knocks = notes_during(mirror, () => listen_to(mirror, 4))[..4]
  expect knocks.map(at => at - knocks[0]) == [0, 640, 1280, 1920]
  expect (knocks[0] == first_knock) == (stall == 200ms)
  expect heading(tab) == "Listen…" and held_notes(tab) == 2
  _ = tap_along(tab, mirror, [50, -70])
  expect tab.stored(:unsent, "kudzu-band") == `"-30.650.1330.1850"`
}

test "the horn still toots if the page stalls when it's due" {
  set_time_limit(120s)
  tab = open_saved_game(8)
  tab.click("Strike up the band")
  listen_for(7s)
  stall_for(2s)
  wait_for_heading(tab, "The bus is yours")
  expect times_of(:effect(:horn)).size == 1
}

test "a tap that was in time still counts if it's slow to reach the page" {
  tab = start_game()
  listen_to(mirror, 1)
  tab.set_frame_rate(60)
  listen_for(210ms)
  reading = Speaker.read_clock()
  Speaker.read_clock.answer_next(Reading { ..reading, heard: reading.heard - 95 })
  tab.press("space")
  expect turns(tab) == 1
}

test "the tap that brings the sound back after a call isn't a miss, and there's a count-in" {
  set_time_limit(120s)
  tab = start_game()
  _ = tap_along(tab, mirror, [0; 14])
  interrupt()
  wait(3s)
  tab.press("space")
  expect times_of(:effect(:slip)).is_empty()
  listen_to(mirror, 4)
  _ = tap_along(tab, mirror, [0; 2])
  expect heading(tab) == "Swallowed!"
}
