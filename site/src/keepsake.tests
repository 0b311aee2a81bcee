import test_tabs { css }
import ./listener { listen_for, listen_to, mirror, tap_along, wait_until }
import ./onlooker { heading, progress, shown_bus, turns, wait_for_heading }
import ./sample_bands { full_band, key_of, save_of }
import ./sound/fake_speaker { FakeSpeaker, notes_during, times_of }
import ./sound/speaker { Speaker }
import ./visitor { open_game, open_saved_game, start_game }

with test_tabs, Speaker = FakeSpeaker {}

test "a creature is saved where a killed browser can't lose it, and a reload keeps its timing" {
  tab = start_game()
  _ = tap_along(tab, mirror, [0; 12])
  _ = tap_along(tab, mirror, [0, 10, 30, -40])

  // Of the areas for text, only :unsent is written through to the disk.
  expect tab.stored(:unsent, "kudzu-band") == `"0.650.1310.1880"`
  tab.reload()
  expect tab.is_visible("You've swallowed 1 of the bus's 8 rattles.")
  tab.press("space")
  expect heading(tab) == "The band is warming up"
  wait_for_heading(tab, "Tap along with the creaking stop arm")
  croaks = times_of(:creature(:bullfrog))
  expect croaks[..5].map(at => at - croaks[0]) == [0, 650, 1310, 1880, 2560]
}

test "a band that an earlier version saved can be added to, or erased for good" {
  set_time_limit(120s)
  tab = open_game()
  tab.store(:local, "kudzu-band", `"1.641.1281.1921"`)
  tab.reload()
  expect tab.is_visible("You've swallowed 1 of the bus's 8 rattles.")
  if each(true, false) {
    tab.press("space")
    wait_for_heading(tab, "Tap along with the creaking stop arm")
    _ = tap_along(tab, :rattle(:stop_arm), [2; 12])
    tab.reload()
    expect tab.texts(css(".roster small")) == ["bass, 1 ms late", "washboard, 2 ms late"]
  }

  tab.click("Start over")
  tab.click("Clear the bus")
  tab.reload()
  expect heading(tab) == "You are the kudzu. This bus is too loud."
}

test "an earlier version's band that can't be read is owned up to" {
  tab = open_game()
  tab.store(:local, "kudzu-band", `"0.640"`)
  tab.reload()
  expect heading(tab) == "Your saved band couldn't be read, so here's a fresh bus."
}

test "starting over asks first, and then the first rattle can be won again" {
  tab = open_saved_game(3)
  tab.click("Start creeping")
  listen_for(3s)
  tab.click("Start over")
  tab.click("Cancel")
  expect heading(tab) == "Paused" and tab.count(css(".rattle-mirror")) == 0
  tab.press("space")
  expect heading(tab) == "The band is warming up"
  tab.click("Start over")
  tab.click("Clear the bus")
  expect tab.stored(:unsent, "kudzu-band") == `""` and tab.count(css(".shaded .leaf")) == 0
  tab.press("space")
  listen_to(mirror, 4)
  _ = tap_along(tab, mirror, [0; 16])
  expect heading(tab) == "Swallowed!"
}

test "a game in an old tab doesn't overwrite a larger band" {
  tab = start_game()
  tab.store(:unsent, "kudzu-band", "\"{full_band}\"", is_heard: false)
  _ = tap_along(tab, mirror, [0; 16])
  expect times_of(:effect(:gulp)).size == 1
  expect tab.stored(:unsent, "kudzu-band") == "\"{full_band}\""
}

test "a game in an old tab doesn't overwrite a band of the same size" {
  tab = start_game()
  tab.store(:unsent, "kudzu-band", `"1.641.1281.1921"`, is_heard: false)
  _ = tap_along(tab, mirror, [0; 16])
  expect tab.stored(:unsent, "kudzu-band") == `"1.641.1281.1921"`
  expect heading(tab) == "Welcome back" and tab.texts(css(".roster small")) == ["bass, 1 ms late"]
}

test "starting over in an old tab doesn't erase creatures that it never showed" {
  set_time_limit(120s)
  tab = open_saved_game(1)
  tab.store(:unsent, "kudzu-band", "\"{full_band}\"", is_heard: false)
  tab.click("Start over")
  tab.click("Clear the bus")
  expect tab.stored(:unsent, "kudzu-band") == "\"{full_band}\""
  expect tab.is_visible("You've swallowed 8 of the bus's 8 rattles.")
}

test "an old tab carries on from what was won in another, so what's won in it is saved too" {
  set_time_limit(120s)
  tab = start_game()
  tab.hide()
  tab.store(:unsent, "kudzu-band", `"1.641.1281.1921_642.962.1922"`, is_heard: each(true, false))
  tab.show()
  expect tab.is_visible("You've swallowed 2 of the bus's 8 rattles.")
  tab.press("space")
  wait_for_heading(tab, "Tap along with the drip on the bonnet")
  _ = tap_along(tab, :rattle(:drip), [3; 16])
  expect tab.stored(:unsent, "kudzu-band") == `"1.641.1281.1921_642.962.1922_323.963.1603.2243"`
}

test "a saved band that can't be read is owned up to, and isn't destroyed by the next one" {
  set_time_limit(120s)
  damaged = each(`"0.640.1280.1920_640.960"`, `"0.640.1280.19`)
  tab = open_game()
  expect heading(tab) == "You are the kudzu. This bus is too loud."
  tab.store(:unsent, "kudzu-band", damaged)
  tab.reload()
  expect heading(tab) == "Your saved band couldn't be read, so here's a fresh bus."
  tab.click("Start creeping")
  listen_to(mirror, 4)
  _ = tap_along(tab, mirror, [0; 16])
  expect tab.stored(:unsent, "kudzu-band.unread") == damaged
  tab.reload()
  expect heading(tab) == "Welcome back"
}

test "a band from before is the school bus's, and outlasts winning and clearing the church bus" {
  set_time_limit(120s)
  tab = open_game()
  tab.store(if each(true, false) { :unsent } else { :local }, "kudzu-band", save_of(:school, 3))
  tab.reload()
  expect shown_bus(tab) == :school and progress(tab) == ["3 of 8", "0 of 8", "0 of 8"]
  for key in ["right", "space"] { tab.press(key) }
  listen_to(mirror, 4)
  _ = tap_along(tab, mirror, [7; 16])
  wait_for_heading(tab, "Tap along with the creaking stop arm")
  _ = tap_along(tab, :rattle(:stop_arm), [9; 16])
  tab.reload()
  expect shown_bus(tab) == :church and progress(tab) == ["3 of 8", "2 of 8", "0 of 8"]
  expect tab.texts(css(".roster small")) == ["bass, 7 ms late", "washboard, 9 ms late"]
  tab.click("Start over")
  expect tab.is_visible("Start over on the church bus?")
  tab.click("Clear the bus")
  tab.reload()
  expect progress(tab) == ["3 of 8", "0 of 8", "0 of 8"]
  croaks = notes_during(:creature(:bullfrog), () => {
    for key in ["left", "space"] { tab.press(key) }
    listen_for(3s)
  })

  start = times_of(:creature(:field_cricket))[0] - 320
  expect croaks[..4].map(at => at - start) == [650, 1300, 1950, 2540]
  expect times_of(:creature(:katydid))[..3].map(at => at - start) == [600, 930, 1900]
  expect times_of(:creature(:field_cricket))[..4].map(at => at - start) == [320, 960, 1600, 2240]
}

test "starting over names the bus that's shown, and clears only that" {
  shown = each(Bus.school, :church, :tour)
  tab = open_saved_game(2, bus: shown)
  for bus in Bus.all { tab.store(:unsent, key_of(bus), save_of(bus, 2)) }
  tab.click("Start over")
  expect tab.is_visible("Start over on the {shown.name} bus?")
  tab.click("Clear the bus")
  for bus in Bus.all {
    expect tab.stored(:unsent, key_of(bus)) == save_of(bus, if bus == shown { 0 } else { 2 })
  }
}

test "only a save on its own bus interrupts a tab" {
  set_time_limit(120s)
  shown = each(Bus.school, :church, :tour)
  tab = start_game(bus: shown)
  _ = tap_along(tab, mirror, [0; 5])
  for bus in Bus.all.filter(other => other != shown) {
    tab.store(:unsent, key_of(bus), save_of(bus, 1))
  }

  expect heading(tab) == "Tap along with the loose mirror" and turns(tab) == 5
  tab.store(:unsent, key_of(shown), save_of(shown, 1))
  expect heading(tab) == "Welcome back" and shown_bus(tab) == shown
}

test "two tabs that play different buses at the same time each keep what they win" {
  set_time_limit(120s)
  church = start_game(bus: :church)
  church_start = tap_along(church, mirror, [0; 5])[0]
  tour = open_game()
  for key in ["right", "space"] { tour.press(key) }

  // The tabs share the fake speaker, so these taps go by the clock. A song starts 400 ms ahead.
  tour_start = Speaker.read_clock().written + 400 + 2100
  var taps = List<(Int, Bool)>()
  for phrase in 0..4 {
    for onset in [5, 605, 1205] { taps.push((tour_start + 2100 * phrase + onset, false)) }
    for onset in [11, 1031, 1541, 2561] {
      taps.push((church_start + 3060 * (phrase + 2) + onset, true))
    }
  }

  for (at, is_church) in taps.sorted() {
    wait_until(at)
    if is_church { church.press("space") } else { tour.press("space") }
    expect not church.is_visible("Start creeping")
  }

  expect shown_bus(church) == :church and heading(church) == "Swallowed!"
  third = open_game()
  expect progress(third) == ["0 of 8", "1 of 8", "1 of 8"]
  expect third.texts(css(".roster small")) == ["bass, 5 ms late"]
  third.press("left")
  expect third.texts(css(".roster small")) == ["bass, 11 ms late"]
}

test "an old tab on a new bus neither overwrites nor erases a band that it hadn't heard of" {
  set_time_limit(120s)
  bus = each(Bus.church, :tour)
  tab = start_game(bus: bus)
  tab.store(:unsent, key_of(bus), save_of(bus, 2), is_heard: false)
  _ = tap_along(tab, mirror, List.filled(if bus == :tour { 12 } else { 16 }, 0))
  expect times_of(:effect(:gulp)).size == 1 and tab.stored(:unsent, key_of(bus)) == save_of(bus, 2)
  tab.store(:unsent, key_of(bus), save_of(bus, 3), is_heard: false)
  for button in ["Start over", "Clear the bus"] { tab.click(button) }
  expect tab.stored(:unsent, key_of(bus)) == save_of(bus, 3)
}

test "a save that can't be read is owned up to on its own bus, and the others still open" {
  damaged = each(Bus.school, :church, :tour)
  tab = open_game()
  for bus in Bus.all { tab.store(:unsent, key_of(bus), save_of(bus, 2)) }
  tab.store(:unsent, key_of(damaged), `"0.640"`)
  tab.reload()
  for bus in Bus.all {
    expect heading(tab)
      == if bus == damaged {
        "Your saved band couldn't be read, so here's a fresh bus."
      } else {
        "Welcome back"
      }

    tab.press("right")
  }

  expect tab.stored(:unsent, key_of(damaged)) == `"0.640"`
}

test "a band that there was no room to save isn't lost by looking at another bus" {
  set_time_limit(120s)
  tab = start_game()
  tab.set_storage_full(true)
  _ = tap_along(tab, mirror, [4; 16])
  for key in ["escape", "right", "left"] { tab.press(key) }
  expect tab.texts(css(".roster small")) == ["bass, 4 ms late"]
}

test "an earlier version's band stands in for a damaged save, which is set aside at the next win" {
  set_time_limit(120s)
  tab = open_game()
  tab.store(:local, "kudzu-band", `"0.640.1280.1920_640.960.1920"`)
  tab.store(:unsent, "kudzu-band", `"0.640"`)
  tab.reload()
  expect heading(tab) == "Welcome back" and progress(tab)[0] == "2 of 8"
  tab.press("space")
  wait_for_heading(tab, "Tap along with the drip on the bonnet")
  _ = tap_along(tab, :rattle(:drip), [0; 16])
  expect tab.stored(:unsent, "kudzu-band") == `"0.640.1280.1920_640.960.1920_320.960.1600.2240"`
  expect tab.stored(:unsent, "kudzu-band.unread") == `"0.640"`
}
