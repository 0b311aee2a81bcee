// How loud each part of the bus is. Volumes and muffling are percentages.
import ./cast { Creature, Rattle }
import ./game { Game }

// The mirror, the stop arm and the drip are all heard from the start.
const outside_count = 3

// A tendril that's all but tight has taken this much off its rattle's volume.
const most_damping = 58

// With Loud band off, the band sinks from the first of these to the second as a tendril tightens.
const slack_band_volume = 28
const tight_band_volume = 15

const loud_band_volume = 60

// Up to this many hits can muffle a rattle between a creature's note and one of its own nearby.
const hits_ahead = 3

pub data Level { volume: Int, muffling: Int }

// Each list is in the order of the cast.
pub data Mix { rattles: List<Level>, creatures: List<Level> }

// At the party, the player may put the spotlight on one rattle's creature.
pub fn mix_at(
  game: Game,
  now: Int,
  spotlight: Rattle? = none,
  is_counting_in: Bool = false,
  is_band_loud: Bool = false,
) -> Mix {
  Mix {
    rattles: Rattle.all.map(rattle => rattle_level(game, rattle, now, is_counting_in)),
    creatures: Creature.all.map(creature => {
      creature_level(game, creature, now, spotlight, is_counting_in, is_band_loud)
    }),
  }
}

// A rattle from inside the bus comes through once it's next but one.
pub fn is_in_earshot(game: Game, rattle: Rattle) -> Bool {
  game.band.songs.size <= Int(rattle) < max(outside_count, game.band.songs.size + 2)
}

fn rattle_level(game: Game, rattle: Rattle, now: Int, is_counting_in: Bool) -> Level {
  silent = Level { volume: 0, muffling: 100 }
  if not is_in_earshot(game, rattle) { return silent }
  match game.stage(now) {
    :holding(lead) if lead == rattle and not is_counting_in => silent
    :winding(lead) | :holding(lead) => {
      grip = game.grip(lead)
      volume = damped_volume(lead, grip)

      // The others fade along with the lead, or the player would be drawn off to follow them.
      Level { volume: if lead == rattle { volume } else { volume / 3 }, muffling: grip }
    }
    else => Level { volume: 10, muffling: 60 }
  }
}

fn damped_volume(lead: Rattle, grip: Int) -> Int {
  lead.loudness * (100 - most_damping * grip / 100) / 100
}

fn creature_level(
  game: Game,
  creature: Creature,
  now: Int,
  spotlight: Rattle?,
  is_counting_in: Bool,
  is_band_loud: Bool,
) -> Level {
  volume = match game.stage(now) {
    :solo(rattle) => if rattle.creature == creature { 100 } else { 45 }
    :holding(_) if is_band_loud and not is_counting_in => loud_band_volume
    :winding(lead) | :holding(lead) => {
      quiet = quiet_band_volume(game.grip(lead))
      if is_band_loud { room_behind(game, lead).clamp(quiet, loud_band_volume) } else { quiet }
    }
    :horn => 15
    :party if spotlight is some(rattle) => if rattle.creature == creature { 100 } else { 15 }
    :party => 75
  }

  Level { volume, muffling: 0 }
}

// Muffling takes more off the lead than its volume shows, so the band has to fade with it.
fn quiet_band_volume(grip: Int) -> Int {
  tight_band_volume + (slack_band_volume - tight_band_volume) * (100 - grip) / 100
}

// The highest volume that leaves the lead the loudest part. It's five sixths of how loud the lead
// will soon sound, since at the same volume the bullfrog's low notes are louder than a rattle.
fn room_behind(game: Game, lead: Rattle) -> Int {
  grip = game.grip(lead, more_hits: hits_ahead)

  // Muffling takes off a percentage of a percentage. Dividing by that last rounds only once.
  whole = 100 * 100
  sounds_like = damped_volume(lead, grip) * (whole - lead.dulling * grip)
  sounds_like * 5 / 6 / whole
}

// Someone with their eyes shut can always tell which part to follow, and when they're on their own.
pub proof fn the_lead_stands_out(
  game: Game,
  now: Int,
  spotlight: Rattle?,
  is_counting_in: Bool,
  is_band_loud: Bool,
  other: Rattle,
  creature: Creature,
) {
  spec mix = mix_at(
    game,
    now,
    spotlight: spotlight,
    is_counting_in: is_counting_in,
    is_band_loud: is_band_loud,
  )
  claim if game.stage(now) is :winding(lead) {
    mix.rattles[Int(lead)].volume > mix.creatures[Int(creature)].volume
      and (other == lead or mix.rattles[Int(lead)].volume >= 3 * mix.rattles[Int(other)].volume)
  }

  claim if game.stage(now) is :holding(lead) and not is_counting_in {
    mix.rattles[Int(lead)].volume == 0
  }

  claim if Int(other) < game.band.songs.size { mix.rattles[Int(other)].volume == 0 }
  claim mix.creatures[Int(creature)].volume >= 15
}

// What the Loud band switch changes, and that it changes nothing else.
pub proof fn a_loud_band_is_only_louder(
  game: Game,
  now: Int,
  spotlight: Rattle?,
  is_counting_in: Bool,
  rattle: Rattle,
  creature: Creature,
) {
  spec off = mix_at(game, now, spotlight: spotlight, is_counting_in: is_counting_in)
  spec on =
    mix_at(game, now, spotlight: spotlight, is_counting_in: is_counting_in, is_band_loud: true)
  spec quiet = off.creatures[Int(creature)]
  spec loud = on.creatures[Int(creature)]
  claim on.rattles[Int(rattle)] == off.rattles[Int(rattle)] and loud.muffling == quiet.muffling
  claim if game.stage(now) is :solo(_) | :horn | :party { loud == quiet }

  // It's at 60 in the phrase from memory, and at least 50 on a slack tendril.
  claim if game.stage(now) is :holding(_) and not is_counting_in { loud.volume == 60 }
  claim if game.stage(now) is :winding(_) and game.tendril is some(tendril) and tendril.turns == 0 {
    loud.volume >= 50
  }

  // It's never over five sixths of a lead that can be heard.
  claim if game.stage(now) is :winding(lead) | :holding(lead) and on.rattles[Int(lead)].volume > 0 {
    6 * loud.volume <= 5 * on.rattles[Int(lead)].volume
  }

  // Giving way to the lead never turns the band down.
  claim if game.stage(now) is :winding(_) | :holding(_) {
    15 <= quiet.volume <= 28 and quiet.volume <= loud.volume <= 60
  }
}

// Every turn can be heard.
pub proof fn each_turn_muffles_the_lead(looser: Game, tighter: Game, now: Int, lead: Rattle) {
  require looser.bus() == tighter.bus() and looser.stage(now) == :winding(lead)
  require tighter.stage(now) == :winding(lead) or tighter.stage(now) == :holding(lead)
  require looser.tendril is some(fewer)
    and tighter.tendril is some(more)
    and fewer.turns < more.turns

  spec before = mix_at(looser, now).rattles[Int(lead)]
  spec after = mix_at(tighter, now).rattles[Int(lead)]
  claim after.volume < before.volume and after.muffling > before.muffling
}
