import ./buses { Bus }
import ./players { game_after, hit }

fn times_of(voice: Voice, cues: [Cue]) -> List<Int> {
  cues.filter(cue => cue.voice == voice).map(cue => cue.at).sorted()
}

test "the first phrase is the mirror, the stop arm and the drip" {
  cues = cues_between(game_after(0), 0, 2560)
  expect times_of(:rattle(:mirror), cues) == [0, 640, 1280, 1920]
  expect times_of(:rattle(:stop_arm), cues) == [640, 960, 1920]
  expect times_of(:rattle(:drip), cues) == [320, 960, 1600, 2240]
  expect cues.size == 11
}

test "the bullfrog takes the mirror's place, as late as the player was" {
  cues = cues_between(game_after(1, late: 40), 25_600, 28_160)
  expect times_of(:creature(:bullfrog), cues) == [25_640, 26_280, 26_920, 27_560]
  expect times_of(:rattle(:mirror), cues).is_empty()
}

test "the horn toots once, and only when the last seat is won" {
  (won, toots) = each((7, 0), (8, 1))
  game = game_after(won)
  var cues = List<Cue>()
  for from in 0..400_000 by 1280 { cues.append(cues_between(game, from, from + 1280)) }
  expect times_of(:effect(:horn), cues).size == toots
}

test "the tendril twangs higher as it tightens" {
  var game = game_after(0), pitches = List<Int>()
  for _ in 0..6 {
    outcome = hit(edit game)
    pitches.push(answer_to(outcome, game).1)
  }

  expect pitches == [-12, -10, -8, -8, -5, -3]
}

test "each singer opens and closes a phrase on its chord, however early or late it was played" {
  (bus, chords) = each(
    (Bus.church, [[5, 9, 0], [0, 4, 7], [7, 11, 2], [0, 4, 7]]),
    (:tour, [[9, 0, 4], [7, 11, 2], [2, 5, 9], [4, 7, 11]]),
  )
  late = each(-120, 0, 120)
  game = game_after(8, late: late, bus: bus)
  for phrase in 100..108 {
    start = phrase * bus.phrase_ms + late

    // The katydid's rasp has no pitch to speak of.
    for creature in Creature.all.filter(singer => singer != :katydid) {
      cues = creature_cues(game, creature, start, start + bus.phrase_ms).sorted_by(cue => cue.at)
      for cue in [cues[0], cues[cues.size - 1]] {
        expect chords[phrase % 4].has(cue.pitch.floor_mod(12))
      }
    }
  }
}
