// Nothing that's read or pressed runs off the sides of the screen, or into its neighbor.
import json
import test_tabs { BoundingBox, BrowserTab, css }
import ./onlooker { wait_for_heading }
import ./rules/cast { Rattle }
import ./sample_bands { key_of, save_of }
import ./sound/fake_speaker { FakeSpeaker }
import ./sound/speaker { Speaker }
import ./visitor { open_on_touch_screen }

with test_tabs, Speaker = FakeSpeaker {}

// Words that are side by side need a space's width between them. Their lines may touch.
fn are_clear(a: BoundingBox, b: BoundingBox) -> Bool {
  not a.overlaps(BoundingBox {
    x: b.x - 3.0,
    y: b.y + 0.5,
    width: b.width + 6.0,
    height: b.height - 1.0,
  })
}

fn expect_to_fit(tab: BrowserTab, width: Int) {
  expect not tab.overflows_horizontally(css("html, .member, .member b, .member small"))
  words = tab.bounding_boxes(css("h1, .caption > *, .member b, .member small, .choice b"))
  for box in words + tab.bounding_boxes(css("main button, .phrase, .tightness i")) {
    expect box.x >= 0.0 and box.x + box.width <= F64(width)
  }

  for index, box in words { expect words[..index].all(other => are_clear(other, box)) }
}

test "the spring and the party fit a phone that's 320 by 568" {
  set_time_limit(120s)
  tab = open_on_touch_screen(320, 568, won: 7)
  tab.press("space")
  wait_for_heading(tab, "Tap along with the spring in the last seat")
  expect tab.count(css(".berry")) == 7
  expect_to_fit(tab, 320)
  tab.press("escape")
  expect_to_fit(tab, 320)
  tab.store(:unsent, key_of(:school), save_of(:school, 8))
  tab.press("space")
  wait_for_heading(tab, "The bus is yours")
  tab.press("escape")
  expect tab.texts(css(".member b")).size == 8
  expect_to_fit(tab, 320)
  expect tab.bounding_box(css("main")).height == 568.0
}

// These are the narrowest screen, some phones, and each width just past where the styles change.
fn expect_to_fit_any_screen(tab: BrowserTab) {
  for height in [320, 454, 568] {
    for width in [320, 360, 421, 461, 568, 761, 1101] {
      tab.resize(width, height)
      expect_to_fit(tab, width)
    }
  }
}

// Each of these creatures is "120 ms early", which is the longest that a timing can be.
fn early_band(won: Int) -> Text {
  Rattle.all[..won]
    .map(rattle => rattle.rhythm(:school).onsets.map(onset => "{onset - 120}").join("."))
    .join("_")
}

test "the last rattle fits any screen from 320 pixels wide, while waiting, playing and paused" {
  set_time_limit(120s)
  tab = open_on_touch_screen(320, 568)
  tab.store(:unsent, key_of(:school), json.quote(early_band(7)))
  expect_to_fit_any_screen(tab)
  tab.press("space")
  wait_for_heading(tab, "Tap along with the spring in the last seat")
  expect_to_fit_any_screen(tab)
  tab.press("escape")
  expect_to_fit_any_screen(tab)
}

test "a whole band fits any screen from 320 pixels wide, whether it's yours or a friend's" {
  set_time_limit(120s)
  tab = open_on_touch_screen(320, 568)
  tab.store(:unsent, key_of(:school), json.quote(early_band(8)))
  party = each("The bus is yours", "Your friend's bus")
  if party == "Your friend's bus" { tab.visit("/?band={early_band(8)}") }
  tab.press("space")
  wait_for_heading(tab, party)
  tab.click("Give the katydid a solo")
  expect tab.texts(css(".member small")) == List.filled(8, "120 ms early")
  expect_to_fit_any_screen(tab)
  tab.press("escape")
  expect_to_fit_any_screen(tab)
}
