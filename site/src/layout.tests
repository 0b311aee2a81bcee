// Nothing that's read or pressed runs off the sides of the screen, or into its neighbor.
import json
import test_tabs { BoundingBox, BrowserTab, css }
import ./onlooker { wait_for_heading }
import ./rules/cast { Rattle }
import ./sample_bands { key_of }
import ./sound/fake_speaker { FakeSpeaker }
import ./sound/speaker { Speaker }
import ./visitor { open_on_touch_screen, open_saved_game }

with test_tabs, Speaker = FakeSpeaker {}

// The page may scroll down on a screen, unless it's one that has to show all of it.
data Screen { width: Int, height: Int, shows_all: Bool = false }

const phones: List<Screen> = [(320, 568), (360, 640), (375, 560), (844, 360), (640, 340)].map(
  ((width, height)) => Screen { width, height, shows_all: true }
)

// These are the narrowest screen, some phones, and each width just past where the styles change.
const tight_screens: List<Screen> = [320, 454, 568].flat_map(height => {
  [320, 360, 421, 461, 568, 761, 1101].map(width => Screen { width, height })
})

// The top of the page is laid out differently on each of these.
const header_screens: List<Screen> = [
  (320, 568), (360, 640), (421, 640), (568, 320), (761, 600), (1101, 700), (1241, 700), (1361, 700),
].map(((width, height)) => Screen { width, height })

fn expect_to_fit(tab: BrowserTab, screens: [Screen]) {
  for screen in screens {
    tab.resize(screen.width, screen.height)
    expect not tab.overflows_horizontally(css("html, .member, .member b, .member small"))
    expect not screen.shows_all or tab.bounding_box(css("main")).height == F64(screen.height)
    words = tab.bounding_boxes(css("h1, .caption > *, .member b, .member small, .choice b"))
    parts = tab.bounding_boxes(css("h1, .buses, .controls button, .panel"))
    for box in words + parts + tab.bounding_boxes(css("main button, .phrase, .tightness i")) {
      expect box.x >= 0.0 and box.x + box.width <= F64(screen.width)
    }

    for index, box in words { expect words[..index].all(other => are_clear(other, box)) }
    for index, box in parts { expect not parts[..index].any(other => other.overlaps(box)) }

    // A third line of the title would push the choice of buses down over the picture.
    title = tab.bounding_box(css("h1 span"))
    expect title.width > 5.0 * title.height and not parts[1..].any(part => part.overlaps(title))
  }
}

// Words that are side by side need a space's width between them. Their lines may touch.
fn are_clear(a: BoundingBox, b: BoundingBox) -> Bool {
  not a.overlaps(BoundingBox {
    x: b.x - 3.0,
    y: b.y + 0.5,
    width: b.width + 6.0,
    height: b.height - 1.0,
  })
}

// A touch screen's buttons are larger than a mouse's.
fn open_on_either_screen(won: Int) -> BrowserTab {
  if each(true, false) { open_on_touch_screen(320, 568, won: won) } else { open_saved_game(won) }
}

test "a solo and the last rattle fit a phone either way up" {
  set_time_limit(120s)
  tab = open_on_either_screen(7)
  tab.press("space")
  expect_to_fit(tab, phones)
  wait_for_heading(tab, "Tap along with the spring in the last seat")
  expect tab.count(css(".berry")) == 7
  expect_to_fit(tab, phones)
  tab.press("escape")
  expect_to_fit(tab, phones)
}

fn expect_choice_to_fit(tab: BrowserTab) {
  for phone in phones {
    expect_to_fit(tab, [phone])
    expect tab.is_visible(css(".buses"))
  }
}

test "the choice of buses fits a phone either way up, while waiting, at the party and paused" {
  set_time_limit(120s)
  tab = open_on_either_screen(8)
  for key in ["right", "left"] {
    tab.press(key)
    expect_choice_to_fit(tab)
  }

  tab.press("space")
  wait_for_heading(tab, "The bus is yours")
  tab.click("Give the katydid a solo")
  expect_choice_to_fit(tab)
  tab.press("escape")
  expect_choice_to_fit(tab)

  // Only a short screen leaves out the singers' names.
  tab.resize(320, 568)
  expect tab.texts(css(".member b")).size == 8
}

test "the top of the page has room for all four buttons, from a 320 pixel phone up" {
  set_time_limit(120s)
  tab = open_on_either_screen(8)
  tab.press("space")
  wait_for_heading(tab, "The bus is yours")
  for screen in header_screens {
    expect_to_fit(tab, [screen])
    expect tab.bounding_boxes(css("h1, .buses, .controls button")).size == 6
  }
}

// Each of these creatures is "120 ms early", which is the longest that a timing can be.
fn early_band(won: Int) -> Text {
  Rattle.all[..won]
    .map(rattle => rattle.rhythm(:school).onsets.map(onset => "{onset - 120}").join("."))
    .join("_")
}

test "the last rattle fits any screen from 320 pixels wide, while waiting, playing and paused" {
  set_time_limit(120s)
  tab = open_on_touch_screen(320, 568)
  tab.store(:unsent, key_of(:school), json.quote(early_band(7)))
  expect_to_fit(tab, tight_screens)
  tab.press("space")
  wait_for_heading(tab, "Tap along with the spring in the last seat")
  expect_to_fit(tab, tight_screens)
  tab.press("escape")
  expect_to_fit(tab, tight_screens)
}

test "a whole band fits any screen from 320 pixels wide, whether it's yours or a friend's" {
  set_time_limit(120s)
  tab = open_on_touch_screen(320, 568)
  tab.store(:unsent, key_of(:school), json.quote(early_band(8)))
  party = each("The bus is yours", "Your friend's bus")
  if party == "Your friend's bus" { tab.visit("/?band={early_band(8)}") }
  tab.press("space")
  wait_for_heading(tab, party)
  tab.click("Give the katydid a solo")
  expect tab.texts(css(".member small")) == List.filled(8, "120 ms early")
  expect_to_fit(tab, tight_screens)
  tab.press("escape")
  expect_to_fit(tab, tight_screens)
}
