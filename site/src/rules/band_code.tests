import ./players { Wobble, game_after, hit }

expect encode(game_after(2, late: -9).band) == "-9.631.1271.1911_631.951.1911"
expect decode(:tour, "") == Band { bus: :tour }

test "any band that's played reads back the same" (wobbles: [Wobble; 11]) {
  bus = each(Bus.school, :church, :tour)
  var game = game_after(0, bus: bus), taps = 0
  while game.tendril is not none {
    if hit(edit game, late: wobbles[taps % 11]) == :swallowed {
      expect decode(bus, encode(game.band)) == game.band
    }

    taps += 1
  }
}

test "a code that's damaged is refused" {
  code = each(
    "frog",
    "0.640.1280",
    "0.640.1280.1920.2000",
    "0.640.1280.2041",
    "-9223372036854775808.640.1280.1920",
    encode(game_after(8).band) + "_0",
  )
  expect decode(:school, code) is none
}

test "a band fits no bus but its own" {
  band = game_after(each(1, 8), late: each(-120, 120), bus: each(Bus.school, :church, :tour)).band
  expect Bus.all.filter(bus => decode(bus, encode(band)) is not none) == [band.bus]
}
