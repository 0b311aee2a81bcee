import test_tabs { BrowserTab, css }
import ./listener {
  FakeSpeaker, full_band, heading, key_of, open_game, open_saved_game, progress, save_of,
}
import ./rules/buses { Bus }
import ./sound/speaker { Speaker }

with test_tabs, Speaker = FakeSpeaker {}

fn is_on(tab: BrowserTab) -> Bool {
  match tab.attribute(css(`[role="switch"]`), "aria-checked") else "" {
    "true" => true
    "false" => false
    else => panic("the switch doesn't say whether it's on")
  }
}

test "Up turns the switch on, Down turns it off, a press flips it, and the game still waits" {
  tab = open_game()
  var states = [is_on(tab)].list()
  for key in ["down", "alt+up", "up", "up", "ctrl+down", "meta+down", "down"] {
    tab.press(key)
    states.push(is_on(tab))
  }

  expect states == [false, false, false, true, true, true, true, false]
  tab.click("Loud band")
  expect is_on(tab)
  tab.press_in("Loud band", each("space", "enter"))
  expect not is_on(tab) and tab.is_visible("Start creeping") and Speaker.wake.calls.is_empty()
}

test "the arrows leave the switch alone while a dialog is open" {
  (opener, closer) = each(("Sound check", "Close"), ("Start over", "Cancel"))
  (before, during) = each(("up", "down"), ("down", "up"))
  tab = open_saved_game(1)
  tab.press(before)
  tab.click(opener)
  tab.press(during)
  tab.click(css("dialog h2"))
  tab.press(during)
  tab.click(closer)
  expect is_on(tab) == (before == "up")
  tab.press(during)
  expect is_on(tab) == (during == "up")
}

test "a friend's link has no switch, and leaves the setting as it was" {
  (at_home, visiting) = each(("up", "down"), ("down", "up"))
  tab = open_game()
  tab.press(at_home)
  tab.visit("/?band={full_band}")
  tab.press(visiting)
  expect not tab.is_visible("Loud band") and heading(tab) == "Someone has grown you a band"
  tab.click("Grow your own")
  expect tab.is_visible("Loud band") and is_on(tab) == (at_home == "up")
}

test "a link that has lost its band shows your own bus, with the switch" {
  tab = open_game("/?bus=tour")
  tab.press("up")
  expect is_on(tab)
}

test "a setting that can't be read is off, and costs no band" {
  tab = open_game()
  for bus in Bus.all { tab.store(:unsent, key_of(bus), save_of(bus, Int(bus) + 2)) }
  tab.press("up")
  tab.store(:local, "kudzu-loud-band", each("junk", "", "1", `"true"`, "null"))
  tab.reload()
  expect not is_on(tab) and progress(tab) == ["2 of 8", "3 of 8", "4 of 8"]
  tab.press("up")
  tab.reload()
  expect is_on(tab)
  for bus in Bus.all {
    expect tab.stored(:unsent, key_of(bus)) == save_of(bus, Int(bus) + 2)
  }
}

test "tabs share the setting, and the last press in any of them is the one that's kept" {
  (first, second) = (open_game(), open_game())
  first.press("up")
  second.reload()
  expect is_on(second)

  // The first tab hasn't heard of this, and still shows the switch as on.
  first.store(:local, "kudzu-loud-band", "false", is_heard: false)
  first.press("up")
  second.reload()
  expect is_on(second)
  second.press("down")
  first.reload()
  expect not is_on(first)
}

test "the switch works even if there's no room to save it" {
  tab = open_game()
  tab.set_storage_full(true)
  tab.press("up")
  expect is_on(tab)
}
