// A heading and a hint, which say what's happening and what to do.
import ../keepsake
import ../links
import ../rules/buses { Bus }
import ../rules/cast { rattle_count }
import ../rules/game { Stage }
import ../session

pub fn caption() -> (Text, Text) {
  match session.mode {
    :waiting => greeting()
    :paused => ("Paused", "Kudzu can wait.")
    :no_sound => ("This browser can't make sound", "The game is played by ear, so try another.")
    :playing => stage_caption(session.stage)
  }
}

pub fn what_next() -> Text? {
  match session.mode {
    :waiting => "Press Space or touch anywhere to start."
    :paused => "Press Space or touch anywhere to carry on."
    :playing if session.offers_buses => invitation()
    :playing | :no_sound => none
  }
}

fn invitation() -> Text? {
  unfinished = try Bus.all.first_where(bus => session.won_on(bus) < rattle_count)
  "Try the {unfinished.title.lower_ascii()} next."
}

fn greeting() -> (Text, Text) {
  how_to_play =
    "Turn your sound on, and tap along with the loudest rattle until you've swallowed it."
  if links.has_broken_link {
    return ("That link has lost its band, but here's your own bus.", how_to_play)
  }

  if links.linked_band is not none {
    return (
      "Someone has grown you a band",
      "Turn your sound on. Every wobble is one of their taps.",
    )
  }

  won = session.game.band.songs.size
  if won == 0 and keepsake.has_unreadable_band(session.bus) {
    return ("Your saved band couldn't be read, so here's a fresh bus.", how_to_play)
  }

  if won == 0 {
    return ("You are the kudzu. This bus is too loud.", how_to_play)
  }

  ("Welcome back", "You've swallowed {won} of the bus's {rattle_count} rattles.")
}

fn stage_caption(stage: Stage) -> (Text, Text) {
  match stage {
    :winding(rattle) | :holding(rattle) if session.is_counting_in =>
      ("Listen…", "Get ready for the {rattle.title}.")
    :winding(rattle) =>
      ("Tap along with the {rattle.title}", "Press Space or any letter, or tap anywhere.")
    :holding(_) => ("Now from memory", "It's gone quiet. Hold the beat for one more phrase.")
    :solo(_) if session.is_warming_up => ("The band is warming up", "They remember every tap.")
    :solo(rattle) => (
      "Swallowed!",
      "The {rattle.creature.title.lower_ascii()} sings it back just as you played it.",
    )
    :horn => ("…toot", "The bus has the last word.")
    :party if links.linked_band is not none =>
      ("Your friend's bus", "Tap to rustle along, or pick a singer for a solo.")
    :party =>
      ("The bus is yours", "Every wobble in this band is your own. Pick a singer for a solo.")
  }
}
