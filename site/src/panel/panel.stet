// The words under the picture, which say what's happening and what to do.
import icons { Icon }
import widgets/toasts
import ../keepsake
import ../rules/cast { rattle_count }
import ../rules/game { Stage }
import ../session
import ./button { Button }

pub view Panel() {
  <section class="panel">
    <div class="caption" role="status">
      (heading, hint) = caption()
      <h2>{heading}</h2>
      <p>{hint}</p>
    </div>
    <Actions/>
  </section>
}

view Actions() {
  live is_complete = session.game.tendril is none

  <div class="actions">
    match session.mode {
      :waiting => <PlayButton
        label={if @is_complete { "Strike up the band" } else { "Start creeping" }}
      />
      :paused => <PlayButton label="Carry on"/>
      :playing | :no_sound => {}
    }
    if keepsake.linked_band is not none {
      <Button on.press={session.go_home()}><Icon name={icons.sprout}/>"Grow your own"</Button>
    } else if @is_complete and (session.stage == :party or session.mode != :playing) {
      <Button on.press={copy_link()}><Icon name={icons.link}/>"Copy a link to your band"</Button>
    }
  </div>
}

action copy_link() {
  skip if running

  if await Clipboard.write(keepsake.link_to(session.game.band)) {
    toasts.show("Copied. Whoever opens it hears your timing.", kind: :success)
  } else {
    toasts.show("This browser wouldn't copy the link.", kind: :error)
  }
}

view PlayButton(label: Str) {
  <Button class="primary play" autofocus on.press={session.play()}>
    <Icon name={icons.play}/>
    {label}
  </Button>
}

fn caption() -> (Text, Text) {
  match session.mode {
    :waiting => greeting()
    :paused => ("Paused", "Kudzu can wait.")
    :no_sound => ("This browser can't make sound", "The game is played by ear, so try another.")
    :playing => stage_caption(session.stage)
  }
}

fn greeting() -> (Text, Text) {
  how_to_play =
    "Turn your sound on, and tap along with the loudest rattle until you've swallowed it."
  if keepsake.has_broken_link {
    return ("That link has lost its band, but here's your own bus.", how_to_play)
  }

  if keepsake.linked_band is not none {
    return (
      "Someone has grown you a band",
      "Turn your sound on. Every wobble is one of their taps.",
    )
  }

  won = session.game.band.size
  if won == 0 {
    return ("You are the kudzu. This bus is too loud.", how_to_play)
  }

  ("Welcome back", "You've swallowed {won} of the bus's {rattle_count} rattles.")
}

fn stage_caption(stage: Stage) -> (Text, Text) {
  match stage {
    :winding(rattle) | :holding(rattle) if session.is_counting_in =>
      ("Listen…", "Get ready for the {rattle.title}.")
    :winding(rattle) =>
      ("Tap along with the {rattle.title}", "Press Space or any letter, or tap anywhere.")
    :holding(_) => ("Now from memory", "It's gone quiet. Hold the beat for one more phrase.")
    :solo(_) if session.is_warming_up => ("The band is warming up", "They remember every tap.")
    :solo(rattle) => (
      "Swallowed!",
      "The {rattle.creature.title.lower_ascii()} sings it back just as you played it.",
    )
    :horn => ("…toot", "The bus has the last word.")
    :party if keepsake.linked_band is not none => ("Your friend's bus", "Tap to rustle along.")
    :party => ("The bus is yours", "Every wobble in this band is one of your own.")
  }
}
