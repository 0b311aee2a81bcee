import test_tabs { BoundingBox, BrowserTab, css }
import ./listener { listen_for, listen_to, mirror, tap_along, wait_until }
import ./onlooker { heading, shown_bus, turns, wait_for_heading }
import ./sample_bands { full_band }
import ./sound/fake_speaker { FakeSpeaker, effect_count, times_of }
import ./sound/speaker { Speaker }
import ./visitor { open_game, open_on_touch_screen, open_saved_game, start_game }

with test_tabs, Speaker = FakeSpeaker {}

fn touch_bus(tab: BrowserTab) { tab.tap(css(".world")) }

fn land_on_sky(tab: BrowserTab, finger: Int = 1) {
  tab.finger_down(css(".scene"), 8.0, 80.0 + 20.0 * F64(finger), finger: finger)
}

fn touch_sky(tab: BrowserTab) {
  land_on_sky(tab)
  tab.finger_up()
}

test "a letter or a click is a tap, but a held key, a shortcut or a button isn't" {
  tab = start_game()
  listen_to(mirror, 1)
  tab.key_down("j")
  tab.key_repeat("j")
  tab.key_up("j")
  tab.press("ctrl+j")
  listen_to(mirror, 1)
  tab.click(css("h1"))
  tab.right_click(css("h1"))
  tab.click("Pause")
  expect times_of(:effect(:pluck)).size == 2 and times_of(:effect(:slip)).is_empty()
}

test "one touch or left click on the bus starts the count-in, and makes no sound of its own" {
  set_time_limit(120s)
  tab = open_game()
  tab.resize(390, 800)
  tab.right_click(css(".world"))
  expect Speaker.wake.calls.is_empty()
  if each(true, false) { touch_bus(tab) } else { tab.click(css(".world")) }
  listen_to(mirror, 4)
  expect heading(tab) == "Listen…" and effect_count() == 0
  _ = tap_along(tab, mirror, [0])
  expect turns(tab) == 1
}

test "a touch starts a saved band, and a friend's" {
  set_time_limit(120s)
  tab = if each(true, false) { open_saved_game(3) } else { open_game("/?band={full_band}") }
  touch_bus(tab)
  listen_to(:creature(:bullfrog), 1)
  expect heading(tab) == "The band is warming up" and effect_count() == 0
}

test "a touch starts the sound as it lifts, but a tap is timed as it lands" {
  set_time_limit(120s)
  tab = open_game()
  land_on_sky(tab)
  listen_for(1s)
  expect Speaker.wake.calls.is_empty()
  tab.finger_up()
  listen_to(mirror, 5)
  land_on_sky(tab)
  listen_for(300ms)
  tab.finger_up()
  expect turns(tab) == 1 and effect_count() == 1
  expect heading(tab) == "Tap along with the loose mirror"
}

test "a touch on Pause stays paused, and one on the sky carries on with every turn" {
  set_time_limit(120s)
  tab = start_game()
  _ = tap_along(tab, mirror, [0; 8])
  tab.tap("Pause")
  listen_for(1s)
  expect heading(tab) == "Paused"
  touch_sky(tab)
  listen_to(mirror, 4)
  expect heading(tab) == "Listen…" and turns(tab) == 8 and effect_count() == 8
}

test "a finger that was down before a pause doesn't end it" {
  set_time_limit(120s)
  tab = open_game()
  land_on_sky(tab, finger: 1)
  tab.press("j")
  land_on_sky(tab, finger: 2)
  tab.press("escape")
  for finger in [1, 2] { tab.finger_up(finger: finger) }
  expect heading(tab) == "Paused"
}

test "of two fingers, the first to lift starts the game, and the other does nothing" {
  set_time_limit(120s)
  (first, second) = each((1, 2), (2, 1))
  tab = open_game()
  for finger in [1, 2] { land_on_sky(tab, finger: finger) }
  tab.finger_up(finger: first)
  listen_to(mirror, 4)
  tab.finger_up(finger: second)
  _ = tap_along(tab, mirror, [0])
  expect turns(tab) == 1 and effect_count() == 1
}

test "a swipe that scrolls the page starts nothing" {
  set_time_limit(120s)
  tab = open_game()
  tab.resize(390, 240)
  land_on_sky(tab)
  tab.finger_move(css(".scene"), 8.0, 10.0)
  tab.finger_up()
  expect tab.bounding_box(css("main")).y < 0.0 and Speaker.wake.calls.is_empty()
}

test "a touch in or behind a dialog leaves the game paused, and the next one carries on" {
  set_time_limit(120s)
  (opener, closer) = each(("Sound check", "Close"), ("Start over", "Cancel"))
  tab = open_saved_game(1)
  touch_bus(tab)
  tab.tap(opener)
  if opener == "Sound check" { tab.tap(css("#pad")) }
  tab.tap(css("dialog h2"))
  tab.finger_down(css("dialog"), -40.0, -40.0)
  tab.finger_up()
  if tab.is_visible(closer) { tab.tap(closer) }
  expect heading(tab) == "Paused" and tab.count(css("dialog")) == 0
  touch_bus(tab)
  expect heading(tab) == "The band is warming up"
}

test "a finger that was down when a dialog opened starts nothing behind it" {
  set_time_limit(120s)
  tab = open_game()
  land_on_sky(tab)
  tab.press_in("Sound check", "enter")
  tab.finger_up()
  tab.tap("Close")
  expect tab.is_visible("Start creeping")
}

test "a touch on a button does only its job, even on a toast" {
  set_time_limit(120s)
  tab = open_saved_game(8)
  tab.tap("Copy a link to your band")
  tab.tap("Dismiss")
  expect tab.copied() is not none and Speaker.wake.calls.is_empty()
  tab.tap("Strike up the band")
  expect Speaker.wake.calls.size == 1 and effect_count() == 0
}

test "the touch that starts the game doesn't press a button that moves under it" {
  set_time_limit(120s)
  tab = open_game()

  // Pause will push Loud band to here.
  controls = tab.bounding_box(css(".controls"))
  tab.finger_down(css("main"), controls.x - 50.0, controls.y + controls.height / 2.0)
  tab.finger_up()
  expect heading(tab) == "Listen…" and tab.count(css("dialog")) == 0
}

test "the touch that wins the mirror doesn't press Start over, though that appears under it" {
  set_time_limit(120s)
  tab = open_on_touch_screen(390, 800)
  tab.press("space")
  listen_to(mirror, 4)
  _ = tap_along(tab, mirror, [0; 15])
  listen_to(mirror, 1)
  tab.finger_down(css("main"), 223.0, 38.0)
  listen_for(90ms)
  tab.finger_up()
  expect heading(tab) == "Swallowed!" and tab.count(css("dialog")) == 0
  start_over = tab.bounding_box("Start over")
  expect start_over.x < 223.0 < start_over.x + start_over.width
  listen_to(:creature(:bullfrog), 1)
  tab.tap("Start over")
  expect tab.is_visible("Start over on the school bus?") and effect_count() == 16
}

test "a touch that's down as the party starts doesn't choose the bus that appears under it" {
  set_time_limit(120s)
  tab = open_on_touch_screen(320, 568, won: 8)
  tab.press("space")
  wait_for_heading(tab, "…toot")
  party = times_of(:effect(:horn))[0] + 1920
  wait_until(party - 200)
  tab.finger_down(css("main"), 160.0, 85.0)
  wait_for_heading(tab, "The bus is yours")
  tab.finger_up()
  expect heading(tab) == "The bus is yours" and shown_bus(tab) == :school
}

test "dismissing a toast during play isn't a tap" {
  set_time_limit(120s)
  tab = open_saved_game(8)
  tab.click("Copy a link to your band")
  for key in ["right", "space"] { tab.press(key) }
  tab.click("Dismiss")
  expect not tab.is_visible("Dismiss") and heading(tab) == "Listen…" and effect_count() == 0
}

fn press_at(tab: BrowserTab, box: BoundingBox, is_finger: Bool, meanwhile: fn()) {
  (x, y) = (box.x + box.width / 2.0, box.y + box.height / 2.0)
  if is_finger {
    tab.finger_down(css("main"), x, y)
    meanwhile()
    tab.finger_up()
  } else {
    tab.point_at(css("main"), x, y)
    tab.pointer_down()
    meanwhile()
    tab.pointer_up()
  }
}

// A pause brings buttons, and takes away some of what a finger may have landed on.
test "wherever a pause puts a button, a press that landed there as a tap is only a tap" {
  set_time_limit(120s)
  is_finger = each(true, false)
  tab = open_on_touch_screen(390, 800, won: each(0, 8))
  for key in ["space", "escape"] { tab.press(key) }
  paused = tab.screen()
  for taps, box in tab.bounding_boxes(css(".buses button, .actions button")) {
    tab.press("space")
    press_at(tab, box, is_finger, () => tab.press("escape"))
    expect tab.screen() == paused and effect_count() == taps + 1
  }
}

test "a tap on a singer as the party starts gives it no solo, and the next touch does only that" {
  set_time_limit(120s)
  tab = open_on_touch_screen(390, 800, won: 8)
  tab.press("space")
  singer = tab.bounding_boxes(css(".member"))[1]
  press_at(tab, singer, true, () => wait_for_heading(tab, "The bus is yours"))
  for solos in [0, 1] {
    expect tab.count(css(`.member[aria-pressed="true"]`)) == solos
    expect times_of(:effect(:rustle)).size == 1
    press_at(tab, singer, true, () => {})
  }
}

test "no press on any button is a tap" {
  set_time_limit(120s)
  tab = open_saved_game(8)
  tab.press("space")
  wait_for_heading(tab, "The bus is yours")
  is_key = each(true, false)
  for button in [
    "Give the katydid a solo", "Loud band", "Copy a link to your band", "Dismiss", "Pause",
    "Carry on", "Sound check", "Close", "Carry on", "Start over", "Cancel", "Carry on",
    css(".choice", text: "Tour bus 0 of 8"),
  ] {
    if is_key { tab.press_in(button, "space") } else { tab.click(button) }
    expect times_of(:effect(:rustle)).is_empty()
  }

  expect shown_bus(tab) == :tour
}

test "Space carries on after a double click on Pause, and presses a button that Tab has reached" {
  set_time_limit(120s)
  tab = open_on_touch_screen(1000, 700)
  tab.press("space")
  tab.double_click("Pause")
  expect heading(tab) == "Paused"
  tab.press("space")
  expect heading(tab) == "Listen…" and tab.count(css("dialog")) == 0
  listen_for(1s)
  tab.click("Pause")
  for _ in 0..5 { tab.press("tab") }
  expect tab.is_focused("Sound check")
  tab.press(each("space", "enter"))
  expect tab.is_visible(css("#pad"))
}

test "Space is a hit after the mouse has slid off Start over" {
  set_time_limit(120s)
  tab = open_saved_game(1)
  tab.press("space")
  wait_for_heading(tab, "Tap along with the creaking stop arm")
  tab.point_at("Start over", 10.0, 10.0)
  tab.pointer_down()
  tab.point_at(css("h1"), 10.0, 10.0)
  tab.pointer_up()
  _ = tap_along(tab, :rattle(:stop_arm), [0])
  expect turns(tab) == 1 and tab.count(css("dialog")) == 0
}

type Gesture = click | right_click | slide_off | touch | long_touch | canceled_touch | swipe

fn make_press(tab: BrowserTab, gesture: Gesture, target: Str) {
  match gesture {
    :click => tab.click(target)
    :right_click => tab.right_click(target)
    :slide_off => tab.drag(target, css(".roster"))
    :touch => tab.tap(target)

    // A test's finger opens no menu, so this does what Chromium does for a real one.
    :long_touch => {
      tab.finger_down(target, 10.0, 10.0)
      tab.focus("Loud band")
      tab.fire_event(css("main"), "contextmenu")
      tab.cancel_touch()
    }
    :canceled_touch => {
      tab.finger_down(target, 10.0, 10.0)
      tab.cancel_touch()
    }
    :swipe => {
      tab.finger_down(target, 10.0, 10.0)
      tab.finger_move(target, 10.0, 200.0)
      tab.finger_up()
    }
  }
}

test "however a press ends, and wherever the focus was, Space then taps or carries on" {
  set_time_limit(120s)
  (target, is_paused) = (each("Loud band", css("h1")), each(true, false))
  tab = open_on_touch_screen(1000, 700)
  tab.press("space")
  for gesture in Gesture.all {
    if is_paused { tab.press("escape") }
    tab.focus("Sound check")
    make_press(tab, gesture, target)
    (taps, was_paused) = (effect_count(), heading(tab) == "Paused")
    tab.press("space")
    expect heading(tab) != "Paused" and tab.is_focused(css("main"))
    expect effect_count() == taps + (if was_paused { 0 } else { 1 })
  }
}

test "on a button that Tab has reached, a letter is a tap, and Space presses it just once" {
  set_time_limit(120s)
  tab = start_game()
  for _ in 0..5 {
    if not tab.is_focused("Loud band") { tab.press("tab") }
  }

  expect tab.is_focused("Loud band") and heading(tab) == "Listen…"
  listen_to(mirror, 1)
  tab.press("j")
  expect turns(tab) == 1 and tab.attribute("Loud band", "aria-checked") == "false"
  tab.press("space")
  expect effect_count() == 1 and tab.attribute("Loud band", "aria-checked") == "true"
  _ = tap_along(tab, mirror, [0])
  expect turns(tab) == 2 and tab.attribute("Loud band", "aria-checked") == "true"
  expect times_of(:effect(:pluck)).size == 2 and effect_count() == 2
}

test "once Escape has closed a dialog, Space carries on, and doesn't open it again" {
  set_time_limit(120s)
  opener = each("Sound check", "Start over")
  tab = open_saved_game(1)
  tab.press("space")
  wait_for_heading(tab, "Tap along with the creaking stop arm")
  _ = tap_along(tab, :rattle(:stop_arm), [0; 4])
  if each(true, false) { tab.click(opener) } else { tab.press_in(opener, "enter") }
  expect tab.count(css("dialog")) == 1
  tab.press("escape")
  expect tab.count(css("dialog")) == 0 and heading(tab) == "Paused"
  tab.press("space")
  expect tab.count(css("dialog")) == 0 and heading(tab) == "Listen…" and turns(tab) == 4
  expect tab.stored(:unsent, "kudzu-band") == `"-20.650.1300.1950"`
}

test "a second Enter after clearing the bus doesn't start the game" {
  tab = open_saved_game(1)
  tab.press("space")
  for button in ["Start over", "Clear the bus"] { tab.press_in(button, "enter") }
  tab.press("enter")
  expect tab.is_visible("Start creeping") and tab.is_focused(css("main"))
}
