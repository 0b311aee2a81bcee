// The player's own band on each bus, which is kept in the browser's storage.
import json
import storage
import ./rules/band_code
import ./rules/buses { Bus }
import ./rules/game { Band }
import ./rules/saving

// Each band has a key of its own, so that no save, however it's timed, can touch another bus's.
const school_key = "kudzu-band"
const church_key = "kudzu-church-band"
const tour_key = "kudzu-tour-band"

// What a bus has saved. If that's missing or can't be read, the code is its stand-in's.
data Saved { code: Text = "", is_unreadable: Bool = false }

live earlier_slot = storage.slot<Text>(school_key, "", from_text: readable_code(:school, _))

// Earlier versions kept the school bus's band in :local. That one stands in until another is saved.
fn stand_in(bus: Bus) -> Saved {
  if bus != :school { return Saved {} }
  Saved { code: @earlier_slot.value, is_unreadable: @earlier_slot.is_unreadable }
}

// A browser that's killed can lose a minute of saves in any area but :unsent. The slots are written
// out since `stet accept` keeps track of a key only if it's a constant in the call.
live school_slot = storage.slot<Text>(
  school_key,
  stand_in(:school).code,
  from_text: readable_code(:school, _),
  area: :unsent,
)

live church_slot =
  storage.slot<Text>(church_key, "", from_text: readable_code(:church, _), area: :unsent)

live tour_slot = storage.slot<Text>(tour_key, "", from_text: readable_code(:tour, _), area: :unsent)

// The slot sets aside any text that this refuses, before it saves over it.
fn readable_code(bus: Bus, stored: Str) -> Text? {
  code = try json.try_decode<Text>(stored)
  if band_code.decode(bus, code) is none { none } else { code }
}

pub fn own_band(bus: Bus) -> Band { band_code.decode(bus, saved_on(bus).code) else Band { bus } }

pub fn has_unreadable_band(bus: Bus) -> Bool { saved_on(bus).is_unreadable }

// A slot can't be returned, listed or handed to a closure, so this and the three functions after it
// each name all three. They can't share one match either, since the prover goes by what a function
// might call. `read_again` mustn't be able to write, and `save` mustn't reach a slot's `change`,
// which may run a handler and would put `session.tap` beyond the prover.
fn saved_on(bus: Bus) -> Saved {
  match bus {
    :school => saved_in(@school_slot, bus)
    :church => saved_in(@church_slot, bus)
    :tour => saved_in(@tour_slot, bus)
  }
}

pub fn read_again() {
  @school_slot.read_again()
  @church_slot.read_again()
  @tour_slot.read_again()
}

pub fn save(won: Band) {
  claim before Storage.set(_, key, _) { spares_other_buses(won.bus, key) }

  match won.bus {
    :school => @school_slot.set(code_to_save(won, school_key))
    :church => @church_slot.set(code_to_save(won, church_key))
    :tour => @tour_slot.set(code_to_save(won, tour_key))
  }
}

pub fn erase_band(shown: Band) {
  match shown.bus {
    :school => erase_from(@school_slot, shown)
    :church => erase_from(@church_slot, shown)
    :tour => erase_from(@tour_slot, shown)
  }
}

fn saved_in(slot: storage.slot<Text>, bus: Bus) -> Saved {
  is_unreadable = slot.is_unreadable or (slot.found is none and stand_in(bus).is_unreadable)
  Saved { code: slot.value, is_unreadable }
}

// The slot may not have heard yet of another tab's save, so this reads its key afresh.
fn code_to_save(won: Band, key: Str) -> Text {
  stored = Storage.get(:unsent, key) else ""
  var code: Text = readable_code(won.bus, stored) else stand_in(won.bus).code
  saving.record(edit code, won)
  code
}

fn erase_from(slot: storage.slot<Text>, shown: Band) {
  slot.change(code => saving.erase(edit code, shown))
}

spec fn spares_other_buses(bus: Bus, key: Str) -> Bool {
  (key != school_key or bus == :school)
    and (key != church_key or bus == :church)
    and (key != tour_key or bus == :tour)
}

pub spec fn is_band_key(key: Str) -> Bool {
  key == school_key or key == church_key or key == tour_key
}
