// The player's own band on each bus, which is kept in the browser's storage.
import json
import storage
import ./rules/band_code
import ./rules/buses { Bus }
import ./rules/game { Band }
import ./rules/saving

// Each band has a key of its own, so that no save, however it's timed, can touch another bus's.
const school_key = "kudzu-band"
const church_key = "kudzu-church-band"
const tour_key = "kudzu-tour-band"

// Earlier versions kept the school bus's band in :local. That one stands in until another is saved.
live earlier_band = storage.slot<Text>(school_key, "", from_text: readable_code(:school, _))

// A browser that's killed can lose a minute of saves in any area but this.
live school_band = storage.slot<Text>(
  school_key,
  @earlier_band.value,
  from_text: readable_code(:school, _),
  area: :unsent,
)

live church_band =
  storage.slot<Text>(church_key, "", from_text: readable_code(:church, _), area: :unsent)

live tour_band = storage.slot<Text>(tour_key, "", from_text: readable_code(:tour, _), area: :unsent)

pub fn own_band(bus: Bus) -> Band {
  code = match bus {
    :school => @school_band.value
    :church => @church_band.value
    :tour => @tour_band.value
  }

  band_code.decode(bus, code) else Band { bus }
}

pub fn has_unreadable_band(bus: Bus) -> Bool {
  match bus {
    :school =>
      @school_band.is_unreadable or (@school_band.found is none and @earlier_band.is_unreadable)
    :church => @church_band.is_unreadable
    :tour => @tour_band.is_unreadable
  }
}

// The slot sets aside any text that this refuses, before it saves over it.
fn readable_code(bus: Bus, stored: Str) -> Text? {
  code = try json.try_decode<Text>(stored)
  if band_code.decode(bus, code) is none { none } else { code }
}

pub fn read_again() {
  @school_band.read_again()
  @church_band.read_again()
  @tour_band.read_again()
}

// The slot's `change` may run a handler, which would put `session.tap` beyond the prover.
pub fn save(won: Band) {
  claim before Storage.set(_, key, _) { spares_other_buses(won.bus, key) }

  match won.bus {
    :school => @school_band.set(code_to_save(won, school_key, @earlier_band.value))
    :church => @church_band.set(code_to_save(won, church_key, ""))
    :tour => @tour_band.set(code_to_save(won, tour_key, ""))
  }
}

// The slot may not have heard yet of another tab's save, so this reads its key afresh.
fn code_to_save(won: Band, key: Str, stand_in: Str) -> Text {
  stored = Storage.get(:unsent, key) else ""
  var code: Text = readable_code(won.bus, stored) else stand_in
  saving.record(edit code, won)
  code
}

pub fn erase_band(shown: Band) {
  match shown.bus {
    :school => @school_band.change(code => saving.erase(edit code, shown))
    :church => @church_band.change(code => saving.erase(edit code, shown))
    :tour => @tour_band.change(code => saving.erase(edit code, shown))
  }
}

spec fn spares_other_buses(bus: Bus, key: Str) -> Bool {
  (key != school_key or bus == :school)
    and (key != church_key or bus == :church)
    and (key != tour_key or bus == :tour)
}

pub spec fn is_band_key(key: Str) -> Bool {
  key == school_key or key == church_key or key == tour_key
}
