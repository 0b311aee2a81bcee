// What outlasts the page: the player's band and lag in the browser's storage, and a friend's band
// in a link.
import browser
import json
import router
import storage
import ./rules/band_code
import ./rules/cast { rattle_count }
import ./rules/game { Band }
import ./rules/lag { Lag }
import ./rules/saving

const band_key = "kudzu-band"

// Earlier versions kept the band in :local. That one stands in until another is saved.
live earlier_band = storage.slot<Text>(band_key, "", from_text: readable_code)

// A browser that's killed can lose a minute of saves in any area but this.
live saved_band =
  storage.slot<Text>(band_key, @earlier_band.value, from_text: readable_code, area: :unsent)

live saved_lag = storage.slot<Int>("kudzu-lag", 0)

pub live lag_ms: Lag = Lag.of(@saved_lag.value) else 0
pub live own_band: Band = band_code.decode(:school, @saved_band.value) else Band { bus: :school }
pub live linked_band = decode_whole_band(router.query("band") else "")
pub live has_broken_link = router.query("band") is not none and @linked_band is none

pub live has_unreadable_band =
  @saved_band.is_unreadable or (@saved_band.found is none and @earlier_band.is_unreadable)

// The slot sets aside any text that this refuses, before it saves over it.
fn readable_code(stored: Str) -> Text? {
  code = try json.try_decode<Text>(stored)
  if band_code.decode(:school, code) is none { none } else { code }
}

// The slot may not have heard yet of another tab's save.
fn newest_code() -> Text? { readable_code(try Storage.get(:unsent, band_key)) }

fn decode_whole_band(code: Str) -> Band? {
  band = try band_code.decode(:school, code)
  if band.songs.size == rattle_count { band } else { none }
}

pub fn read_again() { @saved_band.read_again() }

// The slot's `change` may run a handler, which would put `session.tap` beyond the prover.
pub fn save(won: Band) {
  var code = newest_code() else copy @earlier_band.value
  saving.record(edit code, won)
  @saved_band.set(code)
}

pub fn erase_band(shown: Band) { @saved_band.change(code => saving.erase(edit code, shown)) }

pub fn save_lag(measured: Lag) { @saved_lag.set(measured) }

pub fn link_to(band: Band) -> Text {
  "{window.location.origin}{window.location.pathname}?band={band_code.encode(band)}"
}

pub fn forget_link() { router.replace("?") }
