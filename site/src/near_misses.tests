// Near misses, played by ear on the whole page.
import test_tabs { BrowserTab, css, wait }
import ./listener { listen_for, listen_to, mirror, next_note, tap_along, tap_at }
import ./onlooker { heading, held_notes, turns, turns_at, wait_for_heading }
import ./sound/fake_speaker { FakeSpeaker, heard, interrupt, times_of }
import ./sound/speaker { Speaker }
import ./visitor { open_saved_game, start_game }

with test_tabs, Speaker = FakeSpeaker {}

// Hits the mirror's next notes, and returns when the one after them will be heard.
fn wind_mirror(tab: BrowserTab, hits: Int) -> Int {
  tap_along(tab, mirror, List.filled(hits, 0))[hits - 1] + 640
}

test "a note and one stray tap within 240 ms of it cost a turn between them" {
  set_time_limit(120s)
  (lates, flops, left) = each<(List<Int>, Int, Int)>(
    ([], 0, 7),
    ([150], 1, 7),
    ([240], 1, 7),
    ([-150], 1, 7),
    ([-240], 1, 7),
    ([241], 1, 6),
    ([-241], 1, 6),
    ([-150, 150], 2, 6),
    ([150, 200], 2, 6),
    ([-200, -150], 2, 6),
  )
  tab = start_game()
  note = wind_mirror(tab, 8)
  for late in lates { tap_at(tab, note + late) }
  expect turns_at(tab, note + 400) == left
  expect times_of(:effect(:slip)).size == flops and tab.count(css(".miss")) == flops
}

test "an early near miss costs its turn at once, and leaves its note to be hit" {
  tab = start_game()
  note = wind_mirror(tab, 8)
  tap_at(tab, note - 150)
  expect turns(tab) == 7
  tap_at(tab, note)
  expect turns_at(tab, note + 400) == 8
  expect times_of(:effect(:slip)).size == 1 and times_of(:effect(:pluck)).size == 9
}

test "a near miss lets go of the held phrase, and only the next four hits are sung" {
  set_time_limit(120s)
  tab = start_game()
  note = wind_mirror(tab, 14)
  expect turns(tab) == 12 and held_notes(tab) == 2
  tap_at(tab, note + 150)
  expect turns_at(tab, note + 400) == 11 and held_notes(tab) == 0
  _ = tap_along(tab, mirror, [70])
  expect times_of(:effect(:chime)).size == 2
  taps = tap_along(tab, mirror, [10, -20, 30, -40])
  expect heading(tab) == "Swallowed!"
  listen_for(6s)
  expect times_of(:creature(:bullfrog))[..8]
    == taps.map(at => at + 2560) + taps.map(at => at + 5120)
}

test "a tap that's halfway between two notes pays for only one of them" {
  set_time_limit(120s)
  tab = open_saved_game(1)
  tab.press("space")
  wait_for_heading(tab, "Tap along with the creaking stop arm")
  note = tap_along(tab, :rattle(:stop_arm), [0; 6])[3] + 2560
  expect turns(tab) == 6
  tap_at(tab, note + 160)
  expect turns(tab) == 5
  expect turns_at(tab, note + 320 + 400) == 4
}

test "a slip isn't shared across a pause, or a call" {
  set_time_limit(120s)
  tab = start_game()
  tap_at(tab, wind_mirror(tab, 8) - 150)
  if each(true, false) { tab.press("escape") } else { interrupt() }
  wait(1s)
  tab.press("space")

  // This passes over the note that was already on its way.
  listen_for(200ms)
  listen_to(mirror, 4)
  expect heading(tab) == "Listen…" and turns(tab) == 7
  expect turns_at(tab, next_note(mirror) + 400) == 6
}

test "a count-in's free tap doesn't pay for the note after it" {
  tab = start_game()
  _ = wind_mirror(tab, 8)
  tab.press("escape")
  tab.press("space")
  listen_to(mirror, 4)
  note = heard() + 640
  tap_at(tab, note - 150)
  expect times_of(:effect(:rustle)).size == 1 and turns(tab) == 8
  expect turns_at(tab, note + 400) == 7
}

test "on the tour bus a hit is still within 120 ms, and a near miss within 240" {
  (late, left) = each((120, 7), (121, 5), (240, 5), (241, 4))
  tab = start_game(bus: :tour)
  taps = tap_along(tab, mirror, [0; 6])
  expect taps.map(at => at - taps[0]) == [0, 600, 1200, 2100, 2700, 3300] and turns(tab) == 6
  note = taps[0] + 4200
  tap_at(tab, note + late)
  expect turns_at(tab, note + 400) == left
}
