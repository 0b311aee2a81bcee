// Near misses, played by ear on the whole page.
import test_tabs { BrowserTab, css, wait }
import ./listener { listen_for, listen_to, mirror, next_note, tap_along, wait_until }
import ./onlooker { heading, held_notes, turns, wait_for_heading }
import ./rules/score { Effect }
import ./sound/fake_speaker { FakeSpeaker, band_volumes, heard, interrupt, notes_during, times_of }
import ./visitor { open_saved_game, start_game }

with test_tabs, Speaker = FakeSpeaker {}

// Hits the mirror's next notes, and returns when the one after them will be heard.
fn wind_mirror(tab: BrowserTab, hits: Int) -> Int {
  tap_along(tab, mirror, List.filled(hits, 0))[hits - 1] + 640
}

fn tap_at(tab: BrowserTab, time: Int) {
  wait_until(time)
  tab.press("space")
}

// Frames count the notes that have gone by, so this has them come quickly for the last stretch.
fn turns_at(tab: BrowserTab, time: Int) -> Int {
  tab.set_frame_rate(60)
  wait_until(time - 40)
  wait_until(time)
  tab.set_frame_rate(5)
  turns(tab)
}

test "a note and one stray tap within 240 ms of it cost a turn between them" {
  set_time_limit(120s)
  (lates, flops, left) = each<(List<Int>, Int, Int)>(
    ([], 0, 7),
    ([150], 1, 7),
    ([240], 1, 7),
    ([-150], 1, 7),
    ([-240], 1, 7),
    ([241], 1, 6),
    ([-241], 1, 6),
    ([-150, 150], 2, 6),
    ([150, 200], 2, 6),
    ([-200, -150], 2, 6),
  )
  tab = start_game()
  note = wind_mirror(tab, 8)
  for late in lates { tap_at(tab, note + late) }
  expect turns_at(tab, note + 400) == left
  expect times_of(:effect(:slip)).size == flops and tab.count(css(".miss")) == flops
}

test "an early near miss costs its turn at once, and leaves its note to be hit" {
  tab = start_game()
  note = wind_mirror(tab, 8)
  tap_at(tab, note - 150)
  expect turns(tab) == 7
  tap_at(tab, note)
  expect turns_at(tab, note + 400) == 8
  expect times_of(:effect(:slip)).size == 1 and times_of(:effect(:pluck)).size == 9
}

test "a near miss lets go of the held phrase, and only the next four hits are sung" {
  set_time_limit(120s)
  tab = start_game()
  note = wind_mirror(tab, 14)
  expect turns(tab) == 12 and held_notes(tab) == 2
  tap_at(tab, note + 150)
  expect turns_at(tab, note + 400) == 11 and held_notes(tab) == 0
  _ = tap_along(tab, mirror, [70])
  expect times_of(:effect(:chime)).size == 2
  taps = tap_along(tab, mirror, [10, -20, 30, -40])
  expect heading(tab) == "Swallowed!"
  listen_for(6s)
  expect times_of(:creature(:bullfrog))[..8]
    == taps.map(at => at + 2560) + taps.map(at => at + 5120)
}

test "a tap that's halfway between two notes pays for only one of them" {
  set_time_limit(120s)
  tab = open_saved_game(1)
  tab.press("space")
  wait_for_heading(tab, "Tap along with the creaking stop arm")
  note = tap_along(tab, :rattle(:stop_arm), [0; 6])[3] + 2560
  expect turns(tab) == 6
  tap_at(tab, note + 160)
  expect turns(tab) == 5
  expect turns_at(tab, note + 320 + 400) == 4
}

test "a slip isn't shared across a pause, or a call" {
  set_time_limit(120s)
  tab = start_game()
  tap_at(tab, wind_mirror(tab, 8) - 150)
  if each(true, false) { tab.press("escape") } else { interrupt() }
  wait(1s)
  tab.press("space")

  // This passes over the note that was already on its way.
  listen_for(200ms)
  listen_to(mirror, 4)
  expect heading(tab) == "Listen…" and turns(tab) == 7
  expect turns_at(tab, next_note(mirror) + 400) == 6
}

test "a count-in's free tap doesn't pay for the note after it" {
  tab = start_game()
  _ = wind_mirror(tab, 8)
  tab.press("escape")
  tab.press("space")
  listen_to(mirror, 4)
  note = heard() + 640
  tap_at(tab, note - 150)
  expect times_of(:effect(:rustle)).size == 1 and turns(tab) == 8
  expect turns_at(tab, note + 400) == 7
}

test "on the tour bus a hit is still within 120 ms, and a near miss within 240" {
  (late, left) = each((120, 7), (121, 5), (240, 5), (241, 4))
  tab = start_game(bus: :tour)
  taps = tap_along(tab, mirror, [0; 6])
  expect taps.map(at => at - taps[0]) == [0, 600, 1200, 2100, 2700, 3300] and turns(tab) == 6
  note = taps[0] + 4200
  tap_at(tab, note + late)
  expect turns_at(tab, note + 400) == left
}

// The buckle's last note in this count-in is 160 ms before the one that's due.
test "after a count-in that's sat out, an early tap may be taken for its last note" {
  set_time_limit(120s)
  (early, answer, left, held) = each((50, Effect.rustle, 17, 0), (30, :pluck, 18, 3))
  tab = open_saved_game(6)
  tab.press("space")

  // The band warms up for three phrases, and the hits begin with the buckle's next note.
  listen_to(:rattle(:buckle), 18)
  _ = tap_along(tab, :rattle(:buckle), [0; 20])
  tab.press("escape")
  listen_for(1s)
  tab.press("space")
  listen_to(:rattle(:buckle), 6)
  note = heard() + 160
  expect notes_during(:effect(answer), () => tap_at(tab, note - early)).size == 1
  expect turns_at(tab, note + 400) == left and held_notes(tab) == held
  expect times_of(:effect(:slip)).is_empty()
}

test "a singer's solo outlasts a pause, but not a trip to another bus" {
  set_time_limit(120s)
  tab = open_saved_game(8)
  tab.press("space")
  wait_for_heading(tab, "The bus is yours")
  tab.click("Give the katydid a solo")
  for key in ["escape", "space"] { tab.press(key) }
  listen_for(3s)
  expect band_volumes(8) == [15, 100, 15, 15, 15, 15, 15, 15]
  expect times_of(:effect(:horn)).size == 1
  for key in ["right", "left", "space"] { tab.press(key) }
  wait_for_heading(tab, "The bus is yours")
  expect band_volumes(8) == List.filled(8, 75)
}
