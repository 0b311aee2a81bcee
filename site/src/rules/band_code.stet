// A band as text that suits a link, such as "-12.650.1271.1933_660.948.1920". It's just each
// creature's onsets.
import ./cast { Rattle }
import ./game { Band }
import ./rhythm { Rhythm }
import ./tendril { window_ms }

pub fn encode(band: Band) -> Text {
  band.map(song => song.onsets.map(onset => "{onset}").join(".")).join("_")
}

// This is none unless the band could have been won by playing.
pub fn decode(code: Str) -> Band? {
  var songs = List<Rhythm>()
  for part in code.split('_') {
    if part.is_empty() { continue }
    songs.push(try decode_song(part, try Rattle.all.get(songs.size)))
  }

  Band.of(songs)
}

fn decode_song(code: Str, rattle: Rattle) -> Rhythm? {
  (numbers, notes) = (code.split('.').list(), rattle.rhythm().onsets)
  if numbers.size != notes.size { return none }
  var onsets = List<Int>()
  for index, note in notes {
    onset = try numbers[index].to_int()
    if not (note - window_ms <= onset <= note + window_ms) { return none }
    onsets.push(onset)
  }

  Rhythm { onsets }
}
