import ./buses { Bus }
import ./players { game_after, hit }

fn volumes(levels: [Level]) -> List<Int> { levels.map(level => level.volume) }

test "at first three rattles are heard, and the mirror is the loudest" {
  expect volumes(mix_at(game_after(0), 0).rattles) == [100, 33, 33, 0, 0, 0, 0, 0]
}

test "every hit muffles the rattle until it's silent, and a miss brings it back" {
  index = each(0..8)
  var game = game_after(index, bus: each(Bus.school, :church, :tour))
  now = game.solo_ends
  while game.stage(now) is :winding(_) {
    before = mix_at(game, now).rattles[index]
    _ = hit(edit game)
    after = mix_at(game, now).rattles[index]
    expect after.volume < before.volume and after.muffling > before.muffling
  }

  expect mix_at(game, now).rattles[index].volume == 0
  expect hit(edit game, late: -130) == :missed
  expect mix_at(game, now).rattles[index].volume > 28
}

test "a new creature sings out, and then makes way for the next rattle" {
  game = game_after(3)
  (solo, after) = (mix_at(game, game.solo_ends - 1), mix_at(game, game.solo_ends))
  expect volumes(solo.creatures[..3]) == [45, 45, 100]
  expect volumes(solo.rattles) == [0, 0, 0, 10, 10, 0, 0, 0]
  expect volumes(after.creatures[..3]) == [28, 28, 28]
  expect volumes(after.rattles) == [0, 0, 0, 86, 28, 0, 0, 0]
}

test "the band fades as the tendril tightens" {
  var game = game_after(1), heard = List<Int>()
  for _ in 0..10 {
    heard.push(mix_at(game, game.solo_ends).creatures[0].volume)
    _ = hit(edit game)
  }

  expect heard == [28, 26, 25, 23, 22, 20, 19, 17, 16, 15]
}

test "a loud band sinks ahead of the lead, and is at 60 once the lead is silent" {
  var game = game_after(1), leads = List<Int>(), band = List<Int>()
  for _ in 0..10 {
    mix = mix_at(game, game.solo_ends, is_band_loud: true)
    leads.push(mix.rattles[1].volume)
    band.push(mix.creatures[0].volume)
    _ = hit(edit game)
  }

  expect leads == [95, 89, 83, 76, 71, 65, 58, 53, 46, 0]
  expect band == [55, 49, 43, 36, 31, 26, 20, 20, 20, 60]
  count_in = mix_at(game, game.solo_ends, is_counting_in: true, is_band_loud: true)
  expect count_in.rattles[1].volume == 39 and count_in.creatures[0].volume == 20
}

test "behind the buckle, which muffling dulls the most, a loud band sinks as far as a quiet one" {
  var game = game_after(6)
  for _ in 0..17 { _ = hit(edit game) }
  mix = mix_at(game, game.solo_ends, is_band_loud: true)
  expect mix == mix_at(game, game.solo_ends) and volumes(mix.creatures[..6]) == [15; 6]
}
