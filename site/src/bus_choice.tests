import test_tabs { css }
import ./listener { listen_for, listen_to, mirror, tap_along }
import ./onlooker { heading, progress, shown_bus, turns, wait_for_heading }
import ./rules/cast { Creature }
import ./sample_bands { key_of, save_of }
import ./sound/fake_speaker { FakeSpeaker, times_of }
import ./sound/speaker { Speaker }
import ./visitor { open_game, open_saved_game, start_game }

with test_tabs, Speaker = FakeSpeaker {}

test "the arrows go through school, church and tour, and stop at the ends" {
  tab = open_game()
  var shown = List<Bus>()
  for key in ["left", "alt+right", "right", "right", "right", "left", "left"] {
    tab.press(key)
    shown.push(shown_bus(tab))
  }

  expect shown == [:school, :school, :church, :tour, :tour, :church, :school]
  expect Speaker.wake.calls.is_empty()
}

test "the arrows do nothing in play, and a bus that's left while paused loses its turns" {
  tab = start_game(bus: :tour)
  _ = tap_along(tab, mirror, [0; 6])
  tab.press("left")
  expect shown_bus(tab) == :tour and turns(tab) == 6 and times_of(:effect(:slip)).is_empty()
  for key in ["escape", "right"] { tab.press(key) }
  expect shown_bus(tab) == :tour and heading(tab) == "Paused"
  tab.press("space")
  expect turns(tab) == 6
  for key in ["escape", "left", "right"] { tab.press(key) }
  expect shown_bus(tab) == :tour and tab.is_visible("Start creeping")
  tab.press("space")
  expect heading(tab) == "Listen…" and turns(tab) == 0
}

test "the arrows wait for the party, through the last solo and the horn" {
  set_time_limit(120s)
  tab = open_saved_game(8)
  tab.press("space")
  for text in ["The band is warming up", "…toot", "The bus is yours"] {
    wait_for_heading(tab, text)
    expect shown_bus(tab) == :school
    tab.press("right")
  }

  expect shown_bus(tab) == :church and tab.is_visible("Start creeping")
}

test "the arrows do nothing while a dialog is open" {
  (opener, closer) = each(("Sound check", "Close"), ("Start over", "Cancel"))
  tab = open_saved_game(1)
  tab.click(opener)
  tab.press("right")
  tab.click(css("dialog h2"))
  tab.press("right")
  tab.click(closer)
  expect shown_bus(tab) == :school
  tab.press("right")
  expect shown_bus(tab) == :church
}

test "a newly chosen bus has its latest band, even one that this tab hadn't heard of" {
  tab = open_game()
  tab.store(:unsent, key_of(:church), save_of(:church, 2), is_heard: false)
  tab.press("right")
  expect tab.texts(css(".roster small")) == ["bass, 1 ms late", "washboard, 2 ms late"]
}

test "the page opens on the bus last chosen, but another tab's choice doesn't move it" {
  (first, second) = (open_game(), open_game())
  second.press("right")
  first.hide()
  first.show()
  listen_for(1s)
  expect shown_bus(first) == :school
  first.reload()
  expect shown_bus(first) == :church
  first.store(:local, "kudzu-bus", `"night"`)
  first.reload()
  expect shown_bus(first) == :school
}

fn choice(title: Str) -> Text { css(".choice", showing: title) }

test "all three buses are offered with how far each has got, except during play" {
  tab = open_game()
  expect tab.texts(css(".choice")) == ["School bus 0 of 8", "Church bus 0 of 8", "Tour bus 0 of 8"]
  tab.store(:unsent, key_of(:school), save_of(:school, 3))
  tab.store(:unsent, key_of(:tour), save_of(:tour, 5))
  tab.click(choice("Tour bus"))
  expect tab.texts(css(`.choice[aria-pressed="true"]`)) == ["Tour bus 5 of 8"]
  tab.press("space")
  expect shown_bus(tab) == :tour and progress(tab).is_empty()
  tab.press("escape")
  expect progress(tab) == ["3 of 8", "0 of 8", "5 of 8"]
}

test "after an arrow, Space starts the new bus even if a choice had the focus" {
  tab = open_game()
  tab.press_in(choice("School bus"), "right")
  tab.press("space")
  expect shown_bus(tab) == :church and heading(tab) == "Listen…"
}

test "a touch on the shown bus leaves its party going, and one on another doesn't start that" {
  set_time_limit(120s)
  tab = open_saved_game(8)
  tab.press("space")
  wait_for_heading(tab, "The bus is yours")
  tab.tap(choice("School bus"))
  expect heading(tab) == "The bus is yours" and times_of(:effect(:rustle)).is_empty()
  expect tab.stored(:local, "kudzu-bus") is none
  tab.tap(choice("Church bus"))
  expect shown_bus(tab) == :church and tab.is_visible("Start creeping")
}

test "the party invites you to the first bus that's unfinished, if there is one" {
  set_time_limit(120s)
  tab = open_saved_game(8, bus: :church)
  tab.store(:unsent, key_of(:tour), save_of(:tour, 7))
  tab.press("space")
  wait_for_heading(tab, "The bus is yours")
  expect tab.texts(css(".prompt")) == ["Try the school bus next."]
  tab.store(:unsent, key_of(:school), save_of(:school, 8))
  expect tab.texts(css(".prompt")) == ["Try the tour bus next."]
  tab.store(:unsent, key_of(:tour), save_of(:tour, 8))
  expect tab.count(css(".prompt")) == 0 and heading(tab) == "The bus is yours"
}

fn notes_sung() -> List<Int> {
  Creature.all.map(creature => times_of(:creature(creature)).size)
}

test "a finished band stays on its own bus, and toots once more when you come back" {
  set_time_limit(120s)
  tab = open_saved_game(7)
  tab.press("space")
  wait_for_heading(tab, "Tap along with the spring in the last seat")
  _ = tap_along(tab, :rattle(:spring), [0; 28])
  wait_for_heading(tab, "The bus is yours")
  expect times_of(:effect(:horn)).size == 1 and tab.is_visible("Try the church bus next.")
  tab.click(choice("Church bus"))
  at_the_party = notes_sung()
  tab.press("space")
  listen_to(mirror, 8)
  expect notes_sung() == at_the_party
  for key in ["escape", "left", "space"] { tab.press(key) }
  wait_for_heading(tab, "The bus is yours")
  for index, count in notes_sung() { expect count > at_the_party[index] }
  expect times_of(:effect(:horn)).size == 2
}
