import ./buses { Bus }
import ./players { Wobble, game_after, hit }

type Hits = Int where 0 <= it < 140
type Freeze = Int where 0 <= it <= 4000

fn reading_at(written: Int) -> Reading {
  Reading { written, heard: written - 200, stamp: 5000, is_running: true }
}

test "a tap is placed by what had reached the ear" {
  heard = [4950, 5000, 5030, 99_000].map(page_time => reading_at(1000).heard_at(page_time))
  expect heard == [750, 800, 830, 1000]
}

test "stretches follow on from each other, and skip a stall" {
  var playhead = Playhead()
  expect playhead.advance(reading_at(0)) == (0, 400)
  expect playhead.advance(reading_at(16)) == (400, 416)
  expect playhead.advance(reading_at(9000)) == (9000, 9400)
}

test "however often it's paused, the song resumes a phrase before the note that's due" {
  var game = game_after(0), playhead = Playhead()
  for _ in 0..6 { _ = hit(edit game) }
  _ = playhead.advance(reading_at(3300))
  for written in [50_000, 70_000] {
    playhead.resume(edit game, reading_at(written))
    expect playhead.advance(reading_at(written + 150)) == (1280, 1430)
    expect playhead.count_in.judged_from == 3720
  }
}

test "wherever a pause falls, tapping along with the count-in leaves the game as it would have been" (
  wobbles: [Wobble; 8],
) {
  var game = game_after(0, bus: each(Bus.school, :church, :tour))
  while game.tendril is not none {
    tendril = copy game.tendril else panic("there's a rattle left")
    var paused = copy game, playhead = Playhead()
    playhead.resume(edit paused, reading_at(0))
    var note = tendril.due - game.bus().phrase_ms
    for wobble in wobbles[1..=tendril.rhythm.onsets.size] {
      expect playhead.judge(edit paused, note + wobble) == :unjudged
      note = tendril.rhythm.next_note(note + 1)
    }

    expect playhead.judge(edit paused, note + wobbles[0]) == hit(edit game, late: wobbles[0])
    expect paused == game
  }
}

test "however the page freezes, nobody is judged until a whole phrase has counted them in" (
  bus: Bus,
  hits: Hits,
  freezes: List<(Freeze, Bool)>,
) {
  var game = game_after(0, bus: bus), playhead = Playhead()
  for _ in 0..hits { _ = hit(edit game) }
  paused = copy game
  tendril = paused.tendril else panic("there's a rattle left")
  lead = Voice.rattle(Rattle.all[game.band.songs.size])
  playhead.resume(edit game, reading_at(0))

  // Each freeze may have an ordinary frame before it, and after the last they're all ordinary.
  gaps = freezes.flat_map(((freeze, is_spaced)) => if is_spaced { [200, freeze] } else { [freeze] })
  var written = 0, frame = 0, sounded = List<Int>()
  while written - playhead.origin < playhead.count_in.judged_from {
    expect game == paused
    written += gaps.get(frame) else 200
    frame += 1
    game.pass_time(playhead.follow(edit game, reading_at(written), 5000, 0))
    cues = playhead.next_cues(game, reading_at(written))
    sounded.append(cues.filter(cue => cue.voice == lead).map(cue => cue.at))
  }

  // This player never taps, so a last freeze may outlast the note that's due, if that has sounded.
  expect game == paused or sounded.has(playhead.origin + tendril.due)
  for note in tendril.rhythm.notes_between(tendril.due - bus.phrase_ms, tendril.due) {
    expect sounded.has(playhead.origin + note.at)
  }
}

test "a freeze in a solo that's no count-in keeps its beat" {
  var game = game_after(1), playhead = Playhead()
  _ = playhead.advance(reading_at(game.solo_ends - 2560))
  _ = playhead.follow(edit game, reading_at(game.solo_ends), 5000, 0)
  expect playhead.origin == 0
}

test "the party resumes where it stopped, so the horn isn't heard again" {
  var game = game_after(8), playhead = Playhead()
  (_, stopped) = playhead.advance(reading_at(3300))
  playhead.resume(edit game, reading_at(50_000))
  expect playhead.advance(reading_at(50_000)).0 == stopped
}

test "through any pauses and stalls, a creature stays as late on the rattle as it was played" (
  gaps: List<(u16, Bool)>,
) {
  // The drip's notes are halfway between the mirror's, so the bullfrog is 345 ms after each.
  var game = game_after(2, late: 25)
  var playhead = Playhead(), written = 0, last_cued = -1
  for (gap, was_paused) in gaps {
    written += gap
    if was_paused { playhead.resume(edit game, reading_at(written)) }
    var cues = List<Cue>()
    for _ in 0..8 {
      cues.append(playhead.next_cues(game, reading_at(written)))
      written += 200
    }

    drip = cues.first_where(cue => cue.voice == :rattle(:drip)) else panic("the drip has stopped")
    croaks = cues.filter(cue => cue.voice == :creature(:bullfrog))
    expect croaks.size >= 2 and croaks.all(croak => (croak.at - drip.at).floor_mod(640) == 345)
    expect cues.all(cue => cue.at > last_cued)
    last_cued = cues.map(cue => cue.at).max() else last_cued
  }
}

test "a tight rattle is heard as each note of a count-in starts, and not at the one that's due" {
  is_band_loud = each(false, true)
  var game = game_after(0, bus: each(Bus.school, :church, :tour))
  while game.tendril is not none {
    tendril = copy game.tendril else panic("there's a rattle left")
    if tendril.is_tight() {
      var playhead = Playhead()
      playhead.resume(edit game, reading_at(0))
      count_in = tendril.rhythm.notes_between(tendril.due - game.bus().phrase_ms, tendril.due)
      for at in count_in.map(note => note.at) + [tendril.due] {
        mix = playhead.coming_mix(game, reading_at(playhead.origin + at), none, is_band_loud)
        expect (mix.rattles[game.band.songs.size].volume == 0) == (at == tendril.due)
      }
    }

    _ = hit(edit game)
  }
}

test "the church bus's bullfrog is still in place ten minutes and a pause later" {
  var game = game_after(0, bus: :church), playhead = Playhead(), cues = List<Cue>()
  for _ in 0..12 { _ = hit(edit game) }
  for late in [30, -40, 0, 120] { _ = hit(edit game, late: late) }
  for written in 0..600_000 by 200 {
    game.pass_time(playhead.follow(edit game, reading_at(written), 5000, 0))
    _ = playhead.next_cues(game, reading_at(written))
  }

  playhead.resume(edit game, reading_at(654_321))
  for written in 654_321..664_321 by 200 {
    cues.append(playhead.next_cues(game, reading_at(written)))
  }

  // The drip's first three notes mark the start of a phrase.
  drips = cues.filter(cue => cue.voice == :rattle(:drip)).map(cue => cue.at)
  start = drips.first_where(at => drips.has(at + 510) and drips.has(at + 850))
    else panic("the drip has stopped")
  croaks = cues.filter(cue => cue.voice == :creature(:bullfrog)).map(cue => cue.at - start)
  expect croaks.filter(at => 0 <= at < 3060) == [30, 980, 1530, 2670]
}
