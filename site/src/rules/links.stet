// What a link says of a finished band.
import ./band_code { decode, encode }
import ./buses { Bus }
import ./cast { rattle_count }
import ./game { Band }

// The first links named no bus, and the school bus's still don't.
pub data Link { bus_name: Text?, code: Text }

pub fn link_of(band: Band) -> Link {
  Link { bus_name: if band.bus == :school { none } else { band.bus.name }, code: encode(band) }
}

// This is none unless the bus is known, and the code is that of a whole band that fits it.
pub fn Link.band(self) -> Band? {
  claim if result is some(band) {
    band.songs.size == 8 and band.bus.name == (@bus_name else "school")
  }

  bus = if @bus_name is some(name) { try Bus.from_name(name) } else { Bus.school }
  band = try decode(bus, @code)
  if band.songs.size == rattle_count { band } else { none }
}

pub proof fn every_link_plays_its_band(band: Band) {
  claim if band.songs.size == 8 { link_of(band).band() == some(band) }
}

// A band is never played on the wrong bus, whatever its link is altered to name.
pub proof fn no_link_fits_another_bus(band: Band, name: Text?) {
  claim if Link { bus_name: name, code: encode(band) }.band() is some(played) { played == band }
}
