import test_tabs { BrowserTab, TabStorageArea, css }
import ./listener { listen_for }
import ./onlooker { heading, progress, shown_bus, wait_for_heading }
import ./rules/buses { Bus }
import ./rules/cast { Creature }
import ./sample_bands { full_band, full_church_band, full_tour_band }
import ./sound/fake_speaker { FakeSpeaker, times_of }
import ./sound/speaker { Speaker }
import ./visitor { open_game, open_saved_game }

with test_tabs, Speaker = FakeSpeaker {}

// This player has two creatures on the tour bus, and last chose the church bus.
fn open_own_game() -> BrowserTab {
  tab = open_saved_game(2, bus: :tour)
  tab.press("left")
  tab
}

fn all_saved(tab: BrowserTab) -> List<(Text, Text?)> {
  [TabStorageArea.local, :unsent].flat_map(
    area => tab.stored_keys(area).map(key => (key, tab.stored(area, key)))
  )
}

test "a copied link plays its band on its own bus" {
  (bus, query) = each<(Bus, Text)>(
    (:school, "band={full_band}"),
    (:church, "bus=church&band={full_church_band}"),
    (:tour, "bus=tour&band={full_tour_band}"),
  )
  tab = open_saved_game(8, bus: bus)
  line_up = tab.texts(css(".roster small"))
  tab.click("Copy a link to your band")
  expect (tab.copied() else "").ends_with("/?{query}")
  tab.press(if bus == :tour { "left" } else { "right" })
  tab.visit("/?{query}")
  expect shown_bus(tab) == bus and tab.texts(css(".roster small")) == line_up
}

test "a friend's link plays their band, and leaves your own alone" {
  tab = open_saved_game(2)
  tab.visit("/?band={full_band}")
  expect heading(tab) == "Someone has grown you a band" and not tab.is_visible("Start over")
  tab.click("Strike up the band")
  listen_for(3s)
  peeps = times_of(:creature(:spring_peeper))
  expect peeps[..4].map(at => at - peeps[0]) == [0, 350, 470, 760]
  tab.click("Grow your own")
  expect tab.is_visible("You've swallowed 2 of the bus's 8 rattles.")
  tab.reload()
  expect heading(tab) == "Welcome back" and tab.is_visible("Start over")
}

test "a friend's tour bus plays in seven, offers no other, and changes nothing that's saved" {
  set_time_limit(120s)
  tab = open_own_game()
  saved = all_saved(tab)
  tab.visit("/?bus=tour&band={full_tour_band}")
  for (key, text) in [
    ("left", "Someone has grown you a band"),
    ("space", "Your friend's bus"),
    ("escape", "Paused"),
  ] {
    tab.press(key)
    wait_for_heading(tab, text)
    tab.press("left")
    expect shown_bus(tab) == :tour and progress(tab).is_empty()
    expect not tab.is_visible("Try the school bus next.")
  }

  croaks = times_of(:creature(:bullfrog))
  expect croaks[..5].map(at => at - croaks[0]) == [0, 600, 1200, 2100, 2700]
  tab.visit("/")
  expect shown_bus(tab) == :church and all_saved(tab) == saved
}

test "Grow your own chooses your own bus of that kind" {
  tab = open_own_game()
  tab.visit("/?bus=tour&band={full_tour_band}")
  tab.click("Grow your own")
  for _ in 0..2 {
    expect shown_bus(tab) == :tour and progress(tab) == ["0 of 8", "0 of 8", "2 of 8"]
    tab.reload()
  }
}

test "a link from before there were three buses plays on the school bus, note for note" {
  tab = open_own_game()
  tab.visit("/?band={full_band}")
  tab.press("space")
  listen_for(6s)
  expect shown_bus(tab) == :school
  start = times_of(:creature(:spring_peeper))[0] + 2560
  songs = Creature.all.map(creature => {
    onsets = times_of(:creature(creature)).map(at => at - start).filter(at => -120 <= at < 2440)
    onsets.map(at => "{at}").join(".")
  })

  expect songs.join("_") == full_band
}

test "a link that's been cut short says so" {
  tab = open_game(address: "/?band={full_band.first_bytes(each(17, 40))}")
  expect heading(tab) == "That link has lost its band, but here's your own bus."
}

test "a link for the wrong bus, or an unknown one, has lost its band and shows your last bus" {
  tab = open_own_game()
  tab.visit(
    each(
      "/?bus=tour&band={full_church_band}",
      "/?bus=night&band={full_church_band}",
      "/?bus=night&band={full_band}",
      "/?bus=&band={full_band}",
      "/?band={full_church_band}",
      "/?bus=tour",
    )
  )
  expect heading(tab) == "That link has lost its band, but here's your own bus."
  expect shown_bus(tab) == :church
  tab.press("right")
  expect heading(tab) == "Welcome back" and shown_bus(tab) == :tour
}

test "a link still plays after a chat app has added to it" {
  tab = open_game("/?from=chat&band={full_tour_band}&bus=tour#listen")
  expect shown_bus(tab) == :tour and tab.count(css(".scene .dancer")) == 8
  expect heading(tab) == "Someone has grown you a band" and all_saved(tab).is_empty()
}
