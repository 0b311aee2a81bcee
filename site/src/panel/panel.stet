// The words under the picture, which say what's happening and what to do.
import icons { Icon }
import ../rules/game { Stage }
import ../session
import ./button { Button }

pub view Panel() {
  <section class="panel">
    <div class="caption" role="status">
      (heading, hint) = caption()
      <h2>{heading}</h2>
      <p>{hint}</p>
    </div>
    match session.mode {
      :waiting => <PlayButton label="Start creeping"/>
      :paused => <PlayButton label="Carry on"/>
      :playing | :no_sound => {}
    }
  </section>
}

view PlayButton(label: Str) {
  <Button class="primary play" autofocus on.press={session.play()}>
    <Icon name={icons.play}/>
    {label}
  </Button>
}

fn caption() -> (Text, Text) {
  match session.mode {
    :waiting => (
      "You are the kudzu. This bus is too loud.",
      "Turn your sound on, and tap along with the loudest rattle until you've swallowed it.",
    )
    :paused => ("Paused", "Kudzu can wait.")
    :no_sound => ("This browser can't make sound", "The game is played by ear, so try another.")
    :playing => stage_caption(session.stage)
  }
}

fn stage_caption(stage: Stage) -> (Text, Text) {
  match stage {
    :winding(rattle) | :holding(rattle) if session.is_counting_in =>
      ("Listen…", "Get ready for the {rattle.title}.")
    :winding(rattle) =>
      ("Tap along with the {rattle.title}", "Press Space or any letter, or tap anywhere.")
    :holding(_) => ("Now from memory", "It's gone quiet. Hold the beat for one more phrase.")
    :solo(rattle) => (
      "Swallowed!",
      "The {rattle.creature.title.lower_ascii()} sings it back just as you played it.",
    )
    :horn => ("…toot", "The bus has the last word.")
    :party => ("The bus is yours", "Every wobble in this band is one of your own.")
  }
}
