import test_tabs { css }
import ./listener {
  FakeSpeaker, full_band, heading, listen_for, listen_to, mirror, open_game, open_saved_game,
  start_game, tap_along, times_of, wait_for_heading,
}
import ./sound/speaker { Speaker }

with test_tabs, Speaker = FakeSpeaker {}

test "a reload keeps the creatures and their timing" {
  tab = start_game()
  _ = tap_along(tab, mirror, [0; 12])
  _ = tap_along(tab, mirror, [0, 10, 30, -40])
  expect tab.stored(:unsent, "kudzu-band") == `"0.650.1310.1880"`
  tab.reload()
  expect tab.is_visible("You've swallowed 1 of the bus's 8 rattles.")
  tab.press("space")
  expect heading(tab) == "The band is warming up"
  wait_for_heading(tab, "Tap along with the creaking stop arm")
  croaks = times_of(:creature(:bullfrog))
  expect croaks[..5].map(at => at - croaks[0]) == [0, 650, 1310, 1880, 2560]
}

// Of the areas for text, only :unsent is written through to the disk.
test "a creature is saved where a browser that's killed can't lose it" {
  tab = start_game()
  _ = tap_along(tab, mirror, [0; 16])
  expect tab.stored(:unsent, "kudzu-band") == `"0.640.1280.1920"`
}

test "a band that an earlier version saved can be added to, or erased for good" {
  set_time_limit(120s)
  tab = open_game()
  tab.store(:local, "kudzu-band", `"1.641.1281.1921"`)
  tab.reload()
  expect tab.is_visible("You've swallowed 1 of the bus's 8 rattles.")
  if each(true, false) {
    tab.press("space")
    wait_for_heading(tab, "Tap along with the creaking stop arm")
    _ = tap_along(tab, :rattle(:stop_arm), [2; 12])
    tab.reload()
    expect tab.texts(css(".roster small")) == ["bass, 1 ms late", "washboard, 2 ms late"]
  }

  tab.click("Start over")
  tab.click("Clear the bus")
  tab.reload()
  expect heading(tab) == "You are the kudzu. This bus is too loud."
}

test "an earlier version's band that can't be read is owned up to" {
  tab = open_game()
  tab.store(:local, "kudzu-band", `"0.640"`)
  tab.reload()
  expect heading(tab) == "Your saved band couldn't be read, so here's a fresh bus."
}

test "starting over asks first, and then the first rattle can be won again" {
  tab = open_saved_game(3)
  tab.click("Start creeping")
  listen_for(3s)
  tab.click("Start over")
  tab.click("Cancel")
  expect heading(tab) == "Paused" and tab.count(css(".rattle-mirror")) == 0
  tab.press("space")
  expect heading(tab) == "The band is warming up"
  tab.click("Start over")
  tab.click("Clear the bus")
  expect tab.stored(:unsent, "kudzu-band") == `""` and tab.count(css(".shaded .leaf")) == 0
  tab.press("space")
  listen_to(mirror, 4)
  _ = tap_along(tab, mirror, [0; 16])
  expect heading(tab) == "Swallowed!"
}

test "a friend's link plays their band, and leaves your own alone" {
  tab = open_saved_game(2)
  tab.visit("/?band={full_band}")
  expect heading(tab) == "Someone has grown you a band" and not tab.is_visible("Start over")
  tab.click("Strike up the band")
  listen_for(3s)
  peeps = times_of(:creature(:spring_peeper))
  expect peeps[..4].map(at => at - peeps[0]) == [0, 350, 470, 760]
  tab.click("Grow your own")
  expect tab.is_visible("You've swallowed 2 of the bus's 8 rattles.")
  tab.reload()
  expect heading(tab) == "Welcome back" and tab.is_visible("Start over")
}

test "a link that's been cut short says so" {
  tab = open_game(address: "/?band={full_band.first_bytes(each(17, 40))}")
  expect heading(tab) == "That link has lost its band, but here's your own bus."
}

test "a game in an old tab doesn't overwrite a larger band" {
  tab = start_game()
  tab.store(:unsent, "kudzu-band", "\"{full_band}\"", is_heard: false)
  _ = tap_along(tab, mirror, [0; 16])
  expect times_of(:effect(:gulp)).size == 1
  expect tab.stored(:unsent, "kudzu-band") == "\"{full_band}\""
}

test "a game in an old tab doesn't overwrite a band of the same size" {
  tab = start_game()
  tab.store(:unsent, "kudzu-band", `"1.641.1281.1921"`, is_heard: false)
  _ = tap_along(tab, mirror, [0; 16])
  expect tab.stored(:unsent, "kudzu-band") == `"1.641.1281.1921"`
  expect heading(tab) == "Welcome back" and tab.texts(css(".roster small")) == ["bass, 1 ms late"]
}

test "starting over in an old tab doesn't erase creatures that it never showed" {
  set_time_limit(120s)
  tab = open_saved_game(1)
  tab.store(:unsent, "kudzu-band", "\"{full_band}\"", is_heard: false)
  tab.click("Start over")
  tab.click("Clear the bus")
  expect tab.stored(:unsent, "kudzu-band") == "\"{full_band}\""
  expect tab.is_visible("You've swallowed 8 of the bus's 8 rattles.")
}

test "an old tab carries on from what was won in another, so what's won in it is saved too" {
  set_time_limit(120s)
  tab = start_game()
  tab.hide()
  tab.store(:unsent, "kudzu-band", `"1.641.1281.1921_642.962.1922"`, is_heard: each(true, false))
  tab.show()
  expect tab.is_visible("You've swallowed 2 of the bus's 8 rattles.")
  tab.press("space")
  wait_for_heading(tab, "Tap along with the drip on the bonnet")
  _ = tap_along(tab, :rattle(:drip), [3; 16])
  expect tab.stored(:unsent, "kudzu-band") == `"1.641.1281.1921_642.962.1922_323.963.1603.2243"`
}

test "a saved band that can't be read is owned up to, and isn't destroyed by the next one" {
  set_time_limit(120s)
  damaged = each(`"0.640.1280.1920_640.960"`, `"0.640.1280.19`)
  tab = open_game()
  expect heading(tab) == "You are the kudzu. This bus is too loud."
  tab.store(:unsent, "kudzu-band", damaged)
  tab.reload()
  expect heading(tab) == "Your saved band couldn't be read, so here's a fresh bus."
  tab.click("Start creeping")
  listen_to(mirror, 4)
  _ = tap_along(tab, mirror, [0; 16])
  expect tab.stored(:unsent, "kudzu-band.unread") == damaged
  tab.reload()
  expect heading(tab) == "Welcome back"
}
