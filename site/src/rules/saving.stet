// What a game may do to the code of its own bus's saved band, which every tab shares.
import ./band_code { decode, encode, every_band_reads_back }
import ./game { Band, includes }

pub fn record(edit code: Text, won: Band) {
  // No creature that was saved is lost or changed.
  claim if decode(won.bus, old code) is some(before) and decode(won.bus, code) returns read_back {
    read_back is some(after) and has_every_song(after, before)
  }

  // Short of that, the band that was won is saved.
  claim if decode(won.bus, old code) is some(before) and has_every_song(won, before) {
    code == encode(won)
  }

  proof every_band_reads_back(won)
  if decode(won.bus, code) is some(saved) and includes(won, saved) { code = encode(won) }
}

// The band is erased only if the player was looking at all of it.
pub fn erase(edit code: Text, shown: Band) {
  claim if decode(shown.bus, old code) is some(before) {
    if has_every_song(shown, before) { code.is_empty() } else { code == old code }
  }

  if decode(shown.bus, code) is some(saved) and includes(shown, saved) { code.clear() }
}

spec fn has_every_song(band: Band, part: Band) -> Bool {
  every index in 0..part.songs.size {
    index < band.songs.size and band.songs[index] == part.songs[index]
  }
}
