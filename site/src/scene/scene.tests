import test_tabs { css }
import ../listener { listen_for, mirror, next_note, tap_along, wait_until }
import ../rules/buses
import ../sound/fake_speaker { FakeSpeaker }
import ../sound/speaker { Speaker }
import ../visitor { open_saved_game, start_game }

with test_tabs, Speaker = FakeSpeaker {}

test "the picture follows the tendril, and gives nothing away while it's tight" {
  tab = start_game()
  (coil, noise) = (css(".coil.edge"), css(".rattle-mirror .noise"))
  expect tab.attribute(coil, "stroke-dashoffset") == "100" and tab.count(css(".shaded .leaf")) == 0
  _ = tap_along(tab, mirror, [0; 3])
  listen_for(200ms)
  expect tab.attribute(coil, "stroke-dashoffset") == "75" and tab.attribute(noise, "opacity") != "0"
  _ = tap_along(tab, mirror, [0; 9])
  listen_for(200ms)
  expect tab.attribute(coil, "stroke-dashoffset") == "0" and tab.attribute(noise, "opacity") == "0"
  sprouts = tab.count(css(".shaded .leaf"))
  _ = tap_along(tab, mirror, [0; 4])
  expect tab.count(noise) == 0 and tab.count(css(".patch-mirror .leaf")) > sprouts > 0
  expect tab.count(css(".patch-stop_arm .leaf")) == 0
  expect tab.name_of(css(".scene")).contains("with 1 of its 8 rattles")
}

test "each creature that's been won is on the bus, and a frog's throat swells as it's heard" {
  tab = open_saved_game(4)
  expect tab.count(css(".scene .dancer")) == 4 and tab.count(css(".window.lit")) == 1
  tab.click("Start creeping")
  tab.set_frame_rate(60)
  listen_for(1s)
  croak = next_note(:creature(:bullfrog))
  var widths = List<F64>()
  for time in [croak - 20, croak + 20] {
    wait_until(time)
    widths.push(tab.attribute(css(".singer-bullfrog .throat"), "rx")?.to_float() else 0.0)
  }

  expect 12.0 < widths[0] < 13.0 and widths[1] > 26.0
}

test "each bus has its own paint and lettering" {
  tab = open_saved_game(0)
  for (paint, words) in [
    (".school", "MAGNOLIA COUNTY SCHOOLS"),
    (".church", "SWEET GUM BAPTIST CHURCH"),
    (".tour", "THE BOLL WEEVILS ON TOUR"),
  ] {
    expect tab.texts(css(".paint{paint} text")) == [words]
    tab.press("right")
  }
}

test "the singers sway from side to side on their own bus's beats" {
  set_time_limit(120s)
  (bus, beats) = each((buses.Bus.church, [510, 1020, 1530, 2040]), (:tour, [600, 1200, 2100, 2700]))
  tab = open_saved_game(1, bus: bus)
  tab.press("space")
  tab.set_frame_rate(60)
  start = Speaker.read_clock().written + 400
  var leans = List<Text>()
  for beat in beats {
    wait_until(start + beat + 8)
    leans.push(tab.attribute(css(".scene .dancer"), "transform") else "")
  }

  expect leans == ["skewX(-5)", "skewX(5)", "skewX(-5)", "skewX(5)"]
}
