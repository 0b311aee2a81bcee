import ./rhythm { Rhythm }

// How a song sits against the rhythm that it came from, on average, to the nearest millisecond.
pub fn feel_of(song: Rhythm, original: Rhythm) -> Text {
  total = song.onsets.sum() - original.onsets.sum()
  lean = (F64(total) / F64(song.onsets.size)).round().to_int_clamped()
  if lean < 0 { "{-lean} ms early" } else if lean > 0 { "{lean} ms late" } else { "dead on" }
}
