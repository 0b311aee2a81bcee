// What outlasts the page: the player's bands, last bus and settings in the browser's storage, and a
// friend's band in a link.
import browser
import json
import router
import storage
import ./rules/band_code
import ./rules/buses { Bus }
import ./rules/game { Band }
import ./rules/lag { Lag }
import ./rules/links { Link, link_of }
import ./rules/saving

// Each band has a key of its own, so that no save, however it's timed, can touch another bus's.
const school_key = "kudzu-band"
const church_key = "kudzu-church-band"
const tour_key = "kudzu-tour-band"

// Earlier versions kept the school bus's band in :local. That one stands in until another is saved.
live earlier_band = storage.slot<Text>(school_key, "", from_text: readable_code(:school, _))

// A browser that's killed can lose a minute of saves in any area but this.
live school_band = storage.slot<Text>(
  school_key,
  @earlier_band.value,
  from_text: readable_code(:school, _),
  area: :unsent,
)

live church_band =
  storage.slot<Text>(church_key, "", from_text: readable_code(:church, _), area: :unsent)

live tour_band = storage.slot<Text>(tour_key, "", from_text: readable_code(:tour, _), area: :unsent)

live saved_bus = storage.slot<Text>("kudzu-bus", "")
live saved_lag = storage.slot<Int>("kudzu-lag", 0)
live saved_loud_band = storage.slot<Bool>("kudzu-loud-band", false)

pub live last_bus: Bus = Bus.from_name(@saved_bus.value) else :school
pub live lag_ms: Lag = Lag.of(@saved_lag.value) else 0
pub live is_band_loud = @saved_loud_band.value

pub live linked_band =
  Link { bus_name: router.query("bus"), code: router.query("band") else "" }.band()

pub live has_link = router.query("bus") is not none or router.query("band") is not none
pub live has_broken_link = @has_link and @linked_band is none

pub fn own_band(bus: Bus) -> Band {
  code = match bus {
    :school => @school_band.value
    :church => @church_band.value
    :tour => @tour_band.value
  }

  band_code.decode(bus, code) else Band { bus }
}

pub fn has_unreadable_band(bus: Bus) -> Bool {
  match bus {
    :school =>
      @school_band.is_unreadable or (@school_band.found is none and @earlier_band.is_unreadable)
    :church => @church_band.is_unreadable
    :tour => @tour_band.is_unreadable
  }
}

// The slot sets aside any text that this refuses, before it saves over it.
fn readable_code(bus: Bus, stored: Str) -> Text? {
  code = try json.try_decode<Text>(stored)
  if band_code.decode(bus, code) is none { none } else { code }
}

pub fn read_again() {
  @school_band.read_again()
  @church_band.read_again()
  @tour_band.read_again()
}

// The slot's `change` may run a handler, which would put `session.tap` beyond the prover.
pub fn save(won: Band) {
  claim before Storage.set(_, key, _) { spares_other_buses(won.bus, key) }

  match won.bus {
    :school => @school_band.set(code_to_save(won, school_key, @earlier_band.value))
    :church => @church_band.set(code_to_save(won, church_key, ""))
    :tour => @tour_band.set(code_to_save(won, tour_key, ""))
  }
}

// The slot may not have heard yet of another tab's save, so this reads its key afresh.
fn code_to_save(won: Band, key: Str, stand_in: Str) -> Text {
  stored = Storage.get(:unsent, key) else ""
  var code: Text = readable_code(won.bus, stored) else stand_in
  saving.record(edit code, won)
  code
}

pub fn erase_band(shown: Band) {
  match shown.bus {
    :school => @school_band.change(code => saving.erase(edit code, shown))
    :church => @church_band.change(code => saving.erase(edit code, shown))
    :tour => @tour_band.change(code => saving.erase(edit code, shown))
  }
}

spec fn spares_other_buses(bus: Bus, key: Str) -> Bool {
  (key != school_key or bus == :school)
    and (key != church_key or bus == :church)
    and (key != tour_key or bus == :tour)
}

pub fn save_bus(chosen: Bus) {
  claim before Storage.set(_, key, _) {
    key != school_key and key != church_key and key != tour_key
  }

  @saved_bus.set(chosen.name)
}

pub fn save_lag(measured: Lag) { @saved_lag.set(measured) }

pub fn save_loud_band(is_on: Bool) {
  claim before Storage.set(_, key, _) {
    key != school_key and key != church_key and key != tour_key
  }

  @saved_loud_band.set(is_on)
}

pub fn link_to(band: Band) -> Text {
  link = link_of(band)
  bus_part = link.bus_name.map(name => "bus={name}&") else ""
  "{window.location.origin}{window.location.pathname}?{bus_part}band={link.code}"
}

pub fn forget_link() { router.replace("?") }
