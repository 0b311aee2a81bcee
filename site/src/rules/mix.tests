import ./buses { Bus }
import ./players { game_after, hit }

fn volumes(levels: [Level]) -> List<Int> { levels.map(level => level.volume) }

test "at first three rattles are heard, and the mirror is the loudest" {
  expect volumes(mix_at(game_after(0), 0).rattles) == [100, 33, 33, 0, 0, 0, 0, 0]
}

test "every hit muffles the rattle until it's silent, and a miss brings it back" {
  index = each(0..8)
  var game = game_after(index, bus: each(Bus.school, :church, :tour))
  now = game.solo_ends
  while game.stage(now) is :winding(_) {
    before = mix_at(game, now).rattles[index]
    _ = hit(edit game)
    after = mix_at(game, now).rattles[index]
    expect after.volume < before.volume and after.muffling > before.muffling
  }

  expect mix_at(game, now).rattles[index].volume == 0
  expect hit(edit game, late: -130) == :missed
  expect mix_at(game, now).rattles[index].volume > 28
}

test "a new creature sings out, and then makes way for the next rattle" {
  game = game_after(3)
  (solo, after) = (mix_at(game, game.solo_ends - 1), mix_at(game, game.solo_ends))
  expect volumes(solo.creatures[..3]) == [45, 45, 100]
  expect volumes(solo.rattles) == [0, 0, 0, 10, 10, 0, 0, 0]
  expect volumes(after.creatures[..3]) == [28, 28, 28]
  expect volumes(after.rattles) == [0, 0, 0, 86, 28, 0, 0, 0]
}

test "the band fades as the tendril tightens" {
  var game = game_after(1), heard = List<Int>()
  for _ in 0..10 {
    heard.push(mix_at(game, game.solo_ends).creatures[0].volume)
    _ = hit(edit game)
  }

  expect heard == [28, 26, 25, 23, 22, 20, 19, 17, 16, 15]
}
