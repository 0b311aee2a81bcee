import test_tabs { css }
import ../listener { listen_for, listen_to, mirror, tap_along }
import ../onlooker { held_notes, turns, wait_for_heading }
import ../rules/buses { Bus }
import ../sample_bands { full_band }
import ../sound/fake_speaker { FakeSpeaker, band_volumes, last_mix, times_of }
import ../sound/speaker { Speaker }
import ../visitor { open_game, open_saved_game, start_game }

with test_tabs, Speaker = FakeSpeaker {}

test "the strip puts each tap where it fell, and hides the notes that are to be remembered" {
  tab = start_game()
  expect tab.count(css(".ring")) == 4 and tab.count(css(`.ring[cx="190"]`)) == 1
  _ = tap_along(tab, mirror, [40, -80, 200])
  expect tab.count(css(`.hit[transform="translate(40)"], .hit[transform="translate(170)"]`)) == 2
  expect tab.attribute(css(".miss"), "transform") == "translate(400)"

  // The late tap and the note that went by cost one turn between them.
  expect tab.count(css(".turn")) == 12 and turns(tab) == 1
  _ = tap_along(tab, mirror, [0; 5])
  expect turns(tab) == 6
  _ = tap_along(tab, mirror, [0; 9])
  expect tab.count(css(".ring")) == 0 and held_notes(tab) == 3
  expect tab.attribute(css(".tightness"), "aria-valuenow") == "15"

  // In the solo it shows the phrase that was kept.
  _ = tap_along(tab, mirror, [60])
  expect tab.count(css(".hit")) == 4 and tab.count(css(`.hit[transform="translate(205)"]`)) == 1
}

test "the line-up says how early or late each creature's taps were" {
  tab = open_saved_game(3)
  expect tab.texts(css(".roster b")) == ["Bullfrog", "Katydid", "Field cricket"]
  expect tab.texts(css(".roster small"))
    == ["bass, 10 ms late", "washboard, 30 ms early", "hi-hat, dead on"]
  expect tab.count(css(".roster .absent")) == 5
}

test "at the party a singer can be given a solo, and Space doesn't take it back" {
  set_time_limit(120s)
  tab = open_saved_game(8)
  tab.click("Strike up the band")
  wait_for_heading(tab, "The bus is yours")
  tab.click("Give the katydid a solo")
  tab.press("space")
  expect band_volumes(8) == [15, 100, 15, 15, 15, 15, 15, 15]
  expect tab.count(css(".hit")) == 3 and tab.count(css(`.hit[transform="translate(180)"]`)) == 1
  tab.press_in("Give the katydid a solo", "space")
  listen_for(200ms)
  expect last_mix().creatures.all(level => level.volume == 75)
  expect times_of(:effect(:rustle)).size == 1

  // A solo doesn't outlast its band.
  for button in ["Give the katydid a solo", "Start over", "Clear the bus", "Start creeping"] {
    tab.click(button)
  }

  expect tab.count(css(".ring")) == 4 and tab.count(css(".hit")) == 0
}

test "every opening caption, and the paused one, says to press Space or touch anywhere" {
  (to_start, to_carry_on) =
    ("Press Space or touch anywhere to start.", "Press Space or touch anywhere to carry on.")
  tab = if each(true, false) {
    open_game(each("/", "/?band={full_band}", "/?band=1"))
  } else {
    open_saved_game(3)
  }

  expect tab.is_visible(to_start)
  tab.press("space")
  expect not tab.is_visible(to_start) and not tab.is_visible(to_carry_on)
  tab.press("escape")
  expect tab.is_visible(to_carry_on)
}

test "the strip has a tick for each of its bus's beats" {
  (bus, ticks) = each((Bus.school, 4), (:church, 6), (:tour, 3))
  expect start_game(bus: bus).count(css(".runner")) == 1 + ticks
}

// The tour bus's strip is 640 wide, and runs from 120 ms before the phrase to 2070 into it.
test "a late hit on the last step is drawn by its own ring, and not by the first" {
  set_time_limit(120s)
  (early, late) =
    (css(`.hit[transform="translate(14.61)"]`), css(`.hit[transform="translate(635.62)"]`))
  tab = open_saved_game(7, bus: :tour)
  tab.press("space")
  listen_to(:rattle(:spring), 21)
  _ = tap_along(tab, :rattle(:spring), [0; 7])
  expect tab.count(css(`.ring[cx="35.07"], .ring[cx="604.93"]`)) == 2
  expect tab.count(css(`[d^="M35.07 "], [d^="M210.41 "], [d^="M385.75 "]`)) == 3
  _ = tap_along(tab, :rattle(:spring), [-70])
  expect tab.count(early) == 1
  _ = tap_along(tab, :rattle(:spring), [0, 0, 0, 0, 0, 105])
  expect tab.count(late) == 1
  _ = tap_along(tab, :rattle(:spring), [0; 7])
  _ = tap_along(tab, :rattle(:spring), [-70, 0, 0, 0, 0, 0, 105])
  expect tab.is_visible("Swallowed!") and tab.count(early) == 1 and tab.count(late) == 1
}
