// The church bus and the tour bus, played by ear on the whole page.
import test_tabs { BrowserTab }
import ./listener { listen_for, listen_to, mirror, tap_along, wait_until }
import ./onlooker { heading, turns, wait_for_heading }
import ./rules/cast { Creature }
import ./sound/fake_speaker { FakeSpeaker, heard, times_of }
import ./sound/speaker { Speaker }
import ./visitor { open_saved_game, start_game }

with test_tabs, Speaker = FakeSpeaker {}

// A creature's notes in a stretch of the speaker's time, counted from its start.
fn sung(creature: Creature, start: Int, length: Int) -> List<Int> {
  times_of(:creature(creature)).map(at => at - start).filter(at => 0 <= at < length)
}

test "the church bus's mirror is counted in, wound, held and sung back in its own phrase" {
  set_time_limit(120s)
  tab = start_game(bus: :church)
  start = times_of(mirror)[0]
  expect heading(tab) == "Listen…"
  _ = tap_along(tab, mirror, [0; 11])
  expect times_of(mirror)[..5].map(at => at - start) == [0, 1020, 1530, 2550, 3060]
  expect times_of(:effect(:chime)).is_empty()
  _ = tap_along(tab, mirror, [0])
  expect times_of(:effect(:chime)).size == 1
  _ = tap_along(tab, mirror, [30, -40, 0, 120])
  expect heading(tab) == "Swallowed!"

  // The stop arm's last note in the solo is free, and its next is judged.
  swallow_phrase = start + 4 * 3060
  for (at, wound) in [(2 * 3060 + 2550, 0), (3 * 3060 + 510, 1)] {
    wait_until(swallow_phrase + at)
    tab.press("space")
    expect times_of(:rattle(:stop_arm)).has(heard()) and turns(tab) == wound
  }

  expect sung(:bullfrog, swallow_phrase + 3060, 3060) == [30, 980, 1530, 2670]
}

// Starts a saved or linked band, and returns what a creature sings in its second phrase.
fn sung_on_opening(tab: BrowserTab, creature: Creature, phrase_ms: Int) -> List<Int> {
  tab.press("space")
  start = Speaker.read_clock().written + 400 + phrase_ms
  wait_until(start + phrase_ms)
  sung(creature, start, phrase_ms)
}

fn follow_own_link(tab: BrowserTab) {
  tab.press("escape")
  tab.click("Copy a link to your band")
  query = (tab.copied() else "").cut('?').1 else panic("the link has no band")
  tab.visit("/?{query}")
  expect heading(tab) == "Someone has grown you a band"
}

test "a late last note of the church bus's bottle stays late, after a reload and by a link" {
  set_time_limit(120s)
  (song, feel) = ([340, 850, 1870, 2380, 2990], "horns, 20 ms late")
  tab = open_saved_game(5, bus: :church)
  tab.press("space")
  wait_for_heading(tab, "Tap along with the rolling bottle")
  _ = tap_along(tab, :rattle(:bottle), [0; 15])
  start = tap_along(tab, :rattle(:bottle), [0, 0, 0, 0, 100])[0] - 340 + 3060
  listen_for(4s)
  expect sung(:barking_frog, start, 3060) == song and tab.is_visible(feel)
  tab.reload()
  expect sung_on_opening(tab, :barking_frog, 3060) == song and tab.is_visible(feel)
  listen_for(2900ms)
  _ = tap_along(tab, :rattle(:buckle), [0; 24])
  listen_for(6700ms)
  _ = tap_along(tab, :rattle(:spring), [0; 28])
  follow_own_link(tab)
  expect sung_on_opening(tab, :barking_frog, 3060) == song and tab.is_visible(feel)
}

test "the tour bus's spring keeps a first and last note that cross, after a reload and by a link" {
  set_time_limit(120s)
  (song, feel) = ([300, 450, 750, 1350, 1500, 2030, 2055], "lead vocals, 5 ms late")
  tab = open_saved_game(7, bus: :tour)
  tab.press("space")
  listen_to(:rattle(:spring), 21)
  _ = tap_along(tab, :rattle(:spring), [0; 21])
  start = tap_along(tab, :rattle(:spring), [-70, 0, 0, 0, 0, 0, 105])[0] + 70 + 2100
  listen_for(3s)
  expect sung(:spring_peeper, start, 2100) == song and tab.is_visible(feel)
  tab.reload()
  expect sung_on_opening(tab, :spring_peeper, 2100) == song and tab.is_visible(feel)
  follow_own_link(tab)
  expect sung_on_opening(tab, :spring_peeper, 2100) == song and tab.is_visible(feel)
}
