// Winning creatures on the school bus, played by ear on the whole page.
import test_tabs { css }
import ./listener { listen_for, mirror, tap_along }
import ./onlooker { heading, wait_for_heading }
import ./rules/score { Voice }
import ./sample_bands { full_band }
import ./sound/fake_speaker { FakeSpeaker, times_of, volume_of }
import ./sound/speaker { Speaker }
import ./visitor { open_game, open_saved_game, start_game }

with test_tabs, Speaker = FakeSpeaker {}

test "the mirror is muffled, held from memory and swallowed, and the bullfrog sings it back" {
  tab = start_game()
  expect heading(tab) == "Listen…" and volume_of(:mirror) == 100
  _ = tap_along(tab, mirror, [0; 6])
  expect heading(tab) == "Tap along with the loose mirror" and volume_of(:mirror) == 71
  _ = tap_along(tab, mirror, [0; 6])
  expect heading(tab) == "Now from memory" and volume_of(:mirror) == 0
  taps = tap_along(tab, mirror, [-50, 20, 120, -120])
  expect heading(tab) == "Swallowed!"
  wait_for_heading(tab, "Tap along with the creaking stop arm")
  expect times_of(:creature(:bullfrog))[..8]
    == taps.map(at => at + 2560) + taps.map(at => at + 5120)
}

test "a creature sings its first note, even if that comes hard on the swallow" {
  set_time_limit(120s)
  tab = open_saved_game(3)
  tab.click("Start creeping")
  wait_for_heading(tab, "Tap along with the driver's fan")
  taps = tap_along(tab, :rattle(:fan), [0; 20])
  listen_for(3s)
  expect times_of(:creature(:green_frog))[..5] == taps[15..].map(at => at + 2560)
}

test "a miss from memory brings the rattle back" {
  tab = start_game()
  _ = tap_along(tab, mirror, [0; 15])
  if each(true, false) { _ = tap_along(tab, mirror, [-121]) } else { listen_for(1100ms) }
  expect heading(tab) == "Tap along with the loose mirror" and volume_of(:mirror) == 48
}

test "each tap is answered by a sound that says how it went" {
  tab = start_game()
  tab.press("space")
  _ = tap_along(tab, mirror, [0])
  tab.press("space")
  _ = tap_along(tab, mirror, [0; 16])
  counts = [
    Voice.effect(:rustle), :effect(:slip), :effect(:pluck), :effect(:chime), :effect(:gulp),
  ].map(voice => times_of(voice).size)
  expect counts == [1, 1, 15, 1, 1]
}

test "the bullfrog keeps its loop through a minute of fumbling" {
  set_time_limit(120s)
  tab = start_game()
  taps = tap_along(tab, mirror, [33; 16])
  for _ in 0..60 {
    listen_for(1013ms)
    tab.press("space")
  }

  expect times_of(:creature(:bullfrog))[..90] == List.filled_by(90, n => taps[15] + 640 * (n + 1))
}

test "a browser with no sound is told so" {
  tab = open_game()
  Speaker.wake.answer_next(false)
  tab.click("Start creeping")
  expect heading(tab) == "This browser can't make sound"
}

test "the last seat brings one toot, even with a pause, and then a link to the band" {
  set_time_limit(120s)
  tab = open_saved_game(7)
  tab.click("Start creeping")
  wait_for_heading(tab, "Tap along with the spring in the last seat")
  _ = tap_along(tab, :rattle(:spring), [5; 28])
  expect times_of(:effect(:horn)).is_empty() and not tab.is_visible("Copy a link to your band")
  wait_for_heading(tab, "…toot")
  expect tab.count(css(".toot")) == 1
  tab.press("escape")
  tab.press("space")
  wait_for_heading(tab, "The bus is yours")
  listen_for(6s)
  expect times_of(:effect(:horn)).size == 1 and tab.count(css(".toot")) == 0
  tab.click("Copy a link to your band")
  link = tab.copied() else ""
  expect link.ends_with("/?band={full_band.cut_last('_').0}_5.325.485.805.1445.1765.2245")
}

test "pressing things at random breaks nothing" {
  set_time_limit(120s)
  tab = open_saved_game(each(0, 3, 8))
  tab.run_random_steps(40)
  expect tab.count(css(".scene")) == 1
}
