// A band as text that suits a link, such as "-12.650.1271.1933_660.948.1920". It's just each
// creature's onsets, so its bus has to be given beside it.
import ./buses { Bus }
import ./game { Band, fit_on }
import ./rhythm { Rhythm }

pub fn encode(band: Band) -> Text { band.songs.map(encode_song).join("_") }

fn encode_song(song: Rhythm) -> Text {
  claim spells(result, song) and not result.is_empty() and not result.has('_')

  numbers = song.onsets.map(onset => "{onset}")
  proof splitting_undoes_joining(numbers, ".")
  proof joining_adds_only_separators(numbers, ".", '_')
  numbers.join(".")
}

// This is none unless each song has a hit for each note of its rattle on this bus.
pub fn decode(bus: Bus, code: Str) -> Band? {
  claim if result is some(band) { band.bus == bus }
  claim if code.is_empty() { result is some(band) and band.songs.is_empty() }
  claim every band: Band {
    if band.bus == bus and spells_band(code, band) { result == some(band) }
  }

  // A band's code is refused on any other bus.
  claim every band: Band {
    if band.bus != bus and spells_band(code, band) { result is none }
  }

  var songs = List<Rhythm>()
  for index, part in code.split('_').list() {
    invariant every band: Band {
      if band.bus == bus and spells_band(code, band) { songs == band.songs[..index] }
    }

    invariant every band: Band {
      if index > 0 and spells_band(code, band) {
        songs.size > 0 and songs[0].onsets == band.songs[0].onsets
      }
    }

    if part.is_empty() { continue }
    songs.push(try decode_song(bus, part))
  }

  if fit_on(bus, songs) { Band { bus, songs } } else { none }
}

fn decode_song(bus: Bus, code: Str) -> Rhythm? {
  claim every song: Rhythm {
    if spells(code, song) {
      result is some(read_back) and read_back.bus == bus and read_back.onsets == song.onsets
    }
  }

  var onsets = List<Int>()
  for number in code.split('.').list() { onsets.push(try number.to_int()) }
  Rhythm { bus, onsets }
}

// No band is lost or changed by being saved, or sent as a link, and none fits another bus.
pub proof fn every_band_reads_back(band: Band) {
  claim decode(band.bus, encode(band)) == some(band)
  claim every other: Bus {
    other == band.bus or band.songs.is_empty() or decode(other, encode(band)) is none
  }

  // No song's code has an underscore, so the band's code splits back into its songs.
  if not band.songs.is_empty() { splitting_undoes_joining(band.songs.map(encode_song), "_") }
}

spec fn spells(code: [u8], song: Rhythm) -> Bool {
  numbers = code.parts('.')
  numbers.size == song.onsets.size
    and every index in 0..numbers.size { parsed_int(numbers[index]) == some(song.onsets[index]) }
}

spec fn spells_band(code: [u8], band: Band) -> Bool {
  parts = code.parts('_')
  parts.size == band.songs.size
    and every index in 0..parts.size { spells(parts[index], band.songs[index]) }
}

proof fn splitting_undoes_joining(parts: [Text], separator: Str) {
  require separator.size == 1 and parts.size > 0
  require every part in parts { not part.bytes.has(separator[0]) }

  spec split = parts.join(separator).parts(separator[0])
  claim split.size == parts.size and every index in 0..parts.size { split[index] == parts[index] }

  if parts.size > 1 { splitting_undoes_joining(parts[..parts.size - 1], separator) }
}

proof fn joining_adds_only_separators(parts: [Text], separator: Str, other: u8) {
  require not separator.bytes.has(other) and every part in parts { not part.bytes.has(other) }
  claim not parts.join(separator).has(other)

  if parts.size > 1 {
    joining_adds_only_separators(parts[..parts.size - 1], separator, other)
  }
}
