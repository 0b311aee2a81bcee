import ./players { Wobble, game_after, hit }

test "the mirror is tight after twelve hits, and swallowed after four more" {
  var game = game_after(0), outcomes = List<Outcome>()
  for beat in 0..16 { outcomes.push(game.tap(beat * 640)) }
  expect outcomes[..11].all(outcome => outcome == :wound)
  expect outcomes[11..] == [:tightened, :held, :held, :held, :swallowed]
  expect game.rattle() == some(:stop_arm)
}

test "the creature keeps the wobbles of the phrase that was held" (wobbles: [Wobble; 4]) {
  var game = game_after(0)
  for _ in 0..12 { _ = hit(edit game, late: 77) }
  for wobble in wobbles { _ = hit(edit game, late: wobble) }
  expect game.band.songs[0].onsets
    == [wobbles[0], 640 + wobbles[1], 1280 + wobbles[2], 1920 + wobbles[3]]
}

test "the held phrase may begin on any note" {
  var game = Game(Band { bus: :school }, 1000)
  for _ in 0..12 { _ = hit(edit game) }
  for late in [3, 4, -10, 2] { _ = hit(edit game, late: late) }
  expect game.band.songs[0].onsets == [-10, 642, 1283, 1924]
}

test "a note that's skipped spoils the phrase, even if no frame noticed" {
  var game = game_after(0)
  for beat in 0..15 { _ = game.tap(beat * 640) }
  expect game.tap(16 * 640) == :tightened and game.band.songs.is_empty()
}

test "taps are free during a solo, and at the party" {
  var game = game_after(1), party = game_after(8)
  expect game.solo_ends == 15_360
  expect game.tap(15_239) == :unjudged and game.tap(15_240) == :missed
  expect party.tap(999_999) == :unjudged and party == game_after(8)
}

test "hammering the key swallows nothing, from 30 to 400 ms a tap" {
  fresh = game_after(each(0..8), bus: each(Bus.school, :church, :tour))
  for gap in 30..=400 by 5 {
    var game = copy fresh
    for tap in 0..1000 { _ = game.tap(fresh.solo_ends + tap * gap) }
    expect game.band == fresh.band
  }
}

test "no fumbling disturbs the creatures, or stops the next from being won" (gaps: List<u16>) {
  var game = game_after(3, late: 25), now = game.solo_ends
  for gap in gaps {
    now += gap
    _ = game.tap(now)
  }

  for _ in 0..20 { _ = hit(edit game) }
  expect game.band.songs.size > 3 and game.band.songs[..3] == game_after(3, late: 25).band.songs
}

test "the last solo is followed by the horn, and then the party" {
  (bus, three_beats) = each((Bus.school, 1920), (:church, 1530), (:tour, 2100))
  game = game_after(8, bus: bus)
  stages = [-1, 0, three_beats - 1, three_beats].map(offset => game.stage(game.solo_ends + offset))
  expect stages == [:solo(:spring), :horn, :horn, :party]
}

test "a solo goes by its own bus's phrase" {
  (bus, solo_ends, first_note) = each((Bus.church, 6 * 3060, 510), (:tour, 6 * 2100, 600))
  game = game_after(1, late: 120, bus: bus)
  expect game.solo_ends == solo_ends and game.tendril?.due == solo_ends + first_note
}

test "every creature on every bus keeps the wobbles that it was given" (wobbles: [Wobble; 7]) {
  bus = each(Bus.school, :church, :tour)
  var game = game_after(0, bus: bus)
  for index, rattle in Rattle.all {
    notes = rattle.rhythm(bus).onsets
    for tap in 0..4 * notes.size { _ = hit(edit game, late: wobbles[tap % notes.size]) }
    tapped = List.filled_by(notes.size, note => notes[note] + wobbles[note])
    expect game.band.songs[index].onsets == tapped.sorted()
  }
}
