import test_tabs { css }
import ./listener {
  FakeSpeaker, full_band, open_saved_game, heading, heard, last_mix, listen_for, listen_to,
  next_note, open_game, start_game, tap_along, times_of, volume_of, wait_for_heading, wait_until,
}
import ./rules/score { Voice }

with test_tabs, Speaker = FakeSpeaker {}

const mirror = Voice.rattle(:mirror)

test "the mirror is muffled, held from memory and swallowed, and the bullfrog sings it back" {
  tab = start_game()
  expect heading(tab) == "Listen…" and volume_of(:mirror) == 100
  _ = tap_along(tab, mirror, [0; 6])
  expect heading(tab) == "Tap along with the loose mirror" and volume_of(:mirror) == 71
  _ = tap_along(tab, mirror, [0; 6])
  expect heading(tab) == "Now from memory" and volume_of(:mirror) == 0
  taps = tap_along(tab, mirror, [-50, 20, 120, -120])
  expect heading(tab) == "Swallowed!"
  wait_for_heading(tab, "Tap along with the creaking stop arm")
  expect times_of(:creature(:bullfrog))[..8]
    == taps.map(at => at + 2560) + taps.map(at => at + 5120)
}

test "a miss from memory brings the rattle back" {
  tab = start_game()
  _ = tap_along(tab, mirror, [0; 15])
  if each(true, false) { _ = tap_along(tab, mirror, [-121]) } else { listen_for(1100ms) }
  expect heading(tab) == "Tap along with the loose mirror" and volume_of(:mirror) == 48
}

test "each tap is answered by a sound that says how it went" {
  tab = start_game()
  tab.press("space")
  _ = tap_along(tab, mirror, [0])
  tab.press("space")
  _ = tap_along(tab, mirror, [0; 16])
  counts = [
    Voice.effect(:rustle), :effect(:slip), :effect(:pluck), :effect(:chime), :effect(:gulp),
  ].map(voice => times_of(voice).size)
  expect counts == [1, 1, 15, 1, 1]
}

test "a letter or a click is a tap, but a held key, a shortcut or a button isn't" {
  tab = start_game()
  listen_to(mirror, 1)
  tab.key_down("j")
  tab.key_repeat("j")
  tab.key_up("j")
  tab.press("ctrl+j")
  listen_to(mirror, 1)
  tab.click(css("h1"))
  tab.right_click(css("h1"))
  tab.click("Pause")
  expect times_of(:effect(:pluck)).size == 2 and times_of(:effect(:slip)).is_empty()
}

test "a pause stops the sound, keeps the tendril, and ends with a count-in" {
  tab = start_game()
  _ = tap_along(tab, mirror, [0; 6])
  match each("button", "key", "hidden") {
    "button" => tab.click("Pause")
    "key" => tab.press("escape")
    else => tab.hide()
  }

  paused_at = heard()
  listen_for(1m)
  tab.show()
  expect heading(tab) == "Paused" and times_of(mirror).all(at => at < paused_at + 600)
  tab.press("space")
  listen_to(mirror, 4)
  expect heading(tab) == "Listen…"
  _ = tap_along(tab, mirror, [0; 10])
  expect heading(tab) == "Swallowed!"
}

test "the bullfrog keeps its loop through a minute of fumbling" {
  set_time_limit(120s)
  tab = start_game()
  taps = tap_along(tab, mirror, [33; 16])
  for _ in 0..60 {
    listen_for(1013ms)
    tab.press("space")
  }

  expect times_of(:creature(:bullfrog))[..90] == List.filled_by(90, n => taps[15] + 640 * (n + 1))
}

test "a browser with no sound is told so" {
  tab = open_game()
  Speaker.wake.answer_next(false)
  tab.click("Start creeping")
  expect heading(tab) == "This browser can't make sound"
}

test "the picture follows the tendril, and gives nothing away while it's tight" {
  tab = start_game()
  (coil, noise) = (css(".coil.edge"), css(".rattle-mirror .noise"))
  expect tab.attribute(coil, "stroke-dashoffset") == "100" and tab.count(css(".shaded .leaf")) == 0
  _ = tap_along(tab, mirror, [0; 3])
  listen_for(200ms)
  expect tab.attribute(coil, "stroke-dashoffset") == "75" and tab.attribute(noise, "opacity") != "0"
  _ = tap_along(tab, mirror, [0; 9])
  listen_for(200ms)
  expect tab.attribute(coil, "stroke-dashoffset") == "0" and tab.attribute(noise, "opacity") == "0"
  sprouts = tab.count(css(".shaded .leaf"))
  _ = tap_along(tab, mirror, [0; 4])
  expect tab.count(noise) == 0 and tab.count(css(".patch-mirror .leaf")) > sprouts > 0
  expect tab.count(css(".patch-stop_arm .leaf")) == 0
  expect tab.name_of(css(".scene")).contains("with 1 of its 8 rattles")
}

test "a reload keeps the creatures and their timing" {
  tab = start_game()
  _ = tap_along(tab, mirror, [0; 12])
  _ = tap_along(tab, mirror, [0, 10, 30, -40])
  expect tab.stored(:local, "kudzu-band") == `"0.650.1310.1880"`
  tab.reload()
  expect tab.is_visible("You've swallowed 1 of the bus's 8 rattles.")
  tab.press("space")
  expect heading(tab) == "The band is warming up"
  wait_for_heading(tab, "Tap along with the creaking stop arm")
  croaks = times_of(:creature(:bullfrog))
  expect croaks[..5].map(at => at - croaks[0]) == [0, 650, 1310, 1880, 2560]
}

test "starting over asks first, and then the first rattle can be won again" {
  tab = open_saved_game(3)
  tab.click("Start creeping")
  listen_for(3s)
  tab.click("Start over")
  tab.click("Cancel")
  expect heading(tab) == "Paused" and tab.count(css(".rattle-mirror")) == 0
  tab.press("space")
  expect heading(tab) == "The band is warming up"
  tab.click("Start over")
  tab.click("Clear the bus")
  expect tab.stored(:local, "kudzu-band") == `""` and tab.count(css(".shaded .leaf")) == 0
  tab.press("space")
  listen_to(mirror, 4)
  _ = tap_along(tab, mirror, [0; 16])
  expect heading(tab) == "Swallowed!"
}

test "the last seat brings one toot, even with a pause, and then a link to the band" {
  tab = open_saved_game(7)
  tab.click("Start creeping")
  wait_for_heading(tab, "Tap along with the spring in the last seat")
  _ = tap_along(tab, :rattle(:spring), [5; 28])
  expect times_of(:effect(:horn)).is_empty() and not tab.is_visible("Copy a link to your band")
  wait_for_heading(tab, "…toot")
  tab.press("escape")
  tab.press("space")
  wait_for_heading(tab, "The bus is yours")
  listen_for(6s)
  expect times_of(:effect(:horn)).size == 1
  tab.click("Copy a link to your band")
  link = tab.copied() else ""
  expect link.ends_with("/?band={full_band.cut_last('_').0}_5.325.485.805.1445.1765.2245")
}

test "a friend's link plays their band, and leaves your own alone" {
  tab = open_saved_game(2)
  tab.visit("/?band={full_band}")
  expect heading(tab) == "Someone has grown you a band" and not tab.is_visible("Start over")
  tab.click("Strike up the band")
  listen_for(3s)
  peeps = times_of(:creature(:spring_peeper))
  expect peeps[..4].map(at => at - peeps[0]) == [0, 350, 470, 760]
  tab.click("Grow your own")
  expect tab.is_visible("You've swallowed 2 of the bus's 8 rattles.")
  tab.reload()
  expect heading(tab) == "Welcome back" and tab.is_visible("Start over")
}

test "a link that's been cut short says so" {
  tab = open_game(address: "/?band={full_band.first_bytes(each(17, 40))}")
  expect heading(tab) == "That link has lost its band, but here's your own bus."
}

test "each creature that's been won is on the bus, and a frog's throat swells as it's heard" {
  tab = open_saved_game(4)
  expect tab.count(css(".scene .dancer")) == 4 and tab.count(css(".window.lit")) == 1
  tab.click("Start creeping")
  tab.set_frame_rate(60)
  listen_for(1s)
  croak = next_note(:creature(:bullfrog))
  var widths = List<F64>()
  for time in [croak - 20, croak + 20] {
    wait_until(time)
    widths.push(tab.attribute(css(".singer-bullfrog .throat"), "rx")?.to_float() else 0.0)
  }

  expect 12.0 < widths[0] < 13.0 and widths[1] > 26.0
}

test "the strip puts each tap where it fell, and hides the notes that are to be remembered" {
  tab = start_game()
  expect tab.count(css(".ring")) == 4 and tab.count(css(`.ring[cx="190"]`)) == 1
  _ = tap_along(tab, mirror, [40, -80, 200])
  expect tab.count(css(`.hit[transform="translate(40)"], .hit[transform="translate(170)"]`)) == 2
  expect tab.attribute(css(".miss"), "transform") == "translate(400)"

  // The late tap cost one turn for the note that went by, and one for itself.
  expect tab.count(css(".turn")) == 12 and tab.count(css(".turn.done")) == 0
  _ = tap_along(tab, mirror, [0; 5])
  expect tab.count(css(".turn.done")) == 5
  _ = tap_along(tab, mirror, [0; 10])
  expect tab.count(css(".ring")) == 0 and tab.count(css(".berry.done")) == 3
  expect tab.attribute(css(".tightness"), "aria-valuenow") == "15"
}

test "the line-up says how early or late each creature's taps were" {
  tab = open_saved_game(3)
  expect tab.texts(css(".roster b")) == ["Bullfrog", "Katydid", "Field cricket"]
  expect tab.texts(css(".roster small"))
    == ["bass, 10 ms late", "washboard, 30 ms early", "hi-hat, dead on"]
  expect tab.count(css(".roster .absent")) == 5
}

test "at the party a singer can be given a solo, and Space doesn't take it back" {
  tab = open_saved_game(8)
  tab.click("Strike up the band")
  wait_for_heading(tab, "The bus is yours")
  tab.click("Give the katydid a solo")
  tab.press("space")
  expect last_mix().creatures.map(level => level.volume) == [15, 100, 15, 15, 15, 15, 15, 15]
  expect tab.count(css(".hit")) == 3 and tab.count(css(`.hit[transform="translate(180)"]`)) == 1
  tab.press_in("Give the katydid a solo", "space")
  listen_for(200ms)
  expect last_mix().creatures.all(level => level.volume == 75)
  expect times_of(:effect(:rustle)).size == 1
}

test "after a sound check, headphones that are 250 ms late play dead on" {
  tab = open_game()
  tab.click("Sound check")
  _ = tap_along(tab, :effect(:knock), [250; 7])
  expect tab.is_visible("7 of 8 taps")
  _ = tap_along(tab, :effect(:knock), [250])
  tab.press("space")
  expect tab.is_visible("Done. The game allows for your taps landing 250 ms late.")
  expect times_of(mirror).is_empty()
  tab.reload()
  tab.press("space")
  listen_to(mirror, 4)
  _ = tap_along(tab, mirror, [250; 16])
  expect tab.texts(css(".roster small")) == ["bass, dead on"]
  tab.click("Sound check")
  tab.click("Reset")
  expect tab.is_visible("Your taps aren't being adjusted.")
}

test "a sound check that's abandoned changes nothing, and the game carries on" {
  tab = start_game()
  _ = tap_along(tab, mirror, [0; 3])
  tab.click("Sound check")
  _ = tap_along(tab, :effect(:knock), [250; 4])
  tab.click("Close")
  knocks = times_of(:effect(:knock))
  expect heading(tab) == "Paused" and tab.stored(:local, "kudzu-lag") is none
  tab.press("space")
  listen_to(mirror, 4)
  _ = tap_along(tab, mirror, [0])
  expect tab.count(css(".turn.done")) == 4 and times_of(:effect(:knock)) == knocks
}

test "after the briefest pause, the count-in waits for the notes that were on their way" {
  tab = start_game()
  _ = tap_along(tab, mirror, [0; 2])
  listen_for(400ms)
  last_cued = Speaker.play.calls.map(call => call.args.cue.at).max() else 0
  tab.press("escape")
  cued_count = Speaker.play.calls.size
  tab.press("space")
  listen_for(1s)
  expect Speaker.play.calls[cued_count..].all(call => call.args.cue.at > last_cued)
  expect tab.count(css(".hit")) == 0
}

test "a game in an old tab doesn't overwrite a larger band" {
  tab = start_game()
  tab.store(:local, "kudzu-band", "\"{full_band}\"")
  _ = tap_along(tab, mirror, [0; 16])
  expect heading(tab) == "Swallowed!"
  expect tab.stored(:local, "kudzu-band") == "\"{full_band}\""
}

test "pressing things at random breaks nothing" {
  set_time_limit(120s)
  tab = open_saved_game(each(0, 3, 8))
  tab.run_random_steps(40)
  expect tab.count(css(".scene")) == 1
}

test "the game and the whole band fit a phone, either way up" {
  set_time_limit(120s)
  tab = open_saved_game(7)
  tab.click("Start creeping")
  for (width, height) in [(360, 640), (844, 360)] {
    tab.resize(width, height)
    expect not tab.overflows_horizontally(css("html"))
    expect tab.bounding_box(css("main")).height == F64(height)
  }
}
