import test_tabs { css, wait }
import ./listener { listen_to, mirror, tap_along }
import ./onlooker { heading, turns }
import ./sound/fake_speaker { FakeSpeaker, interrupt, times_of }
import ./sound/speaker { Speaker }
import ./visitor { open_game, start_game }

with test_tabs, Speaker = FakeSpeaker {}

test "after a sound check, headphones that are 250 ms late play dead on" {
  tab = open_game()
  tab.click("Sound check")
  _ = tap_along(tab, :effect(:knock), [250; 7])
  expect tab.is_visible("7 of 8 taps")
  _ = tap_along(tab, :effect(:knock), [250])
  tab.press("space")
  expect tab.is_visible("Done. The game allows for your taps landing 250 ms late.")
  expect times_of(mirror).is_empty()
  tab.reload()
  tab.press("space")
  listen_to(mirror, 4)
  _ = tap_along(tab, mirror, [250; 16])
  expect tab.texts(css(".roster small")) == ["bass, dead on"]
  tab.click("Sound check")
  tab.click("Reset")
  expect tab.is_visible("Your taps aren't being adjusted.")
}

test "a sound check that's abandoned changes nothing, and the game carries on" {
  tab = start_game()
  _ = tap_along(tab, mirror, [0; 3])
  tab.click("Sound check")
  _ = tap_along(tab, :effect(:knock), [250; 4])
  tab.click("Close")
  knocks = times_of(:effect(:knock))
  expect heading(tab) == "Paused" and tab.stored(:local, "kudzu-lag") is none
  tab.press("space")
  listen_to(mirror, 4)
  _ = tap_along(tab, mirror, [0])
  expect turns(tab) == 4 and times_of(:effect(:knock)) == knocks
}

test "a sound check doesn't measure taps against a speaker that has stopped" {
  tab = open_game()
  tab.click("Sound check")
  interrupt()
  for _ in 0..8 {
    wait(300ms)
    tab.press("space")
  }

  expect tab.stored(:local, "kudzu-lag") is none

  // The first tap brought the knock back.
  expect tab.is_visible("7 of 8 taps")
  tab.click("Reset")
  _ = tap_along(tab, :effect(:knock), [250; 8])
  expect tab.stored(:local, "kudzu-lag") == "250"
}

test "a sound check on one bus serves the others" {
  tab = open_game()
  tab.click("Sound check")
  _ = tap_along(tab, :effect(:knock), [250; 8])
  tab.click("Close")
  for key in ["right", "right", "space"] { tab.press(key) }
  listen_to(mirror, 3)
  _ = tap_along(tab, mirror, [250; 12])
  expect tab.texts(css(".roster small")) == ["bass, dead on"]
}

test "a sound check measures taps that are early" {
  tab = open_game()
  tab.click("Sound check")
  _ = tap_along(tab, :effect(:knock), [-150; 8])
  expect tab.is_visible("Done. The game allows for your taps landing 150 ms early.")
}

test "a saved lag is allowed for only if a sound check could have measured it" {
  (saved, allowance) = each(
    ("-200", "The game allows for your taps landing 200 ms early."),
    ("599", "The game allows for your taps landing 599 ms late."),
    ("-201", "Your taps aren't being adjusted."),
    ("600", "Your taps aren't being adjusted."),
    ("junk", "Your taps aren't being adjusted."),
  )
  tab = open_game()
  tab.store(:local, "kudzu-lag", saved)
  tab.reload()
  tab.click("Sound check")
  expect tab.is_visible(allowance)
}
