// Everything that's under the picture.
import icons { Icon }
import widgets/toasts
import ../links
import ../rules/cast { Rattle }
import ../session
import ./button { Button }
import ./caption { caption, what_next }
import ./phrase { Attempt, Recording, Tightness }
import ./roster { Roster }

pub view Panel() {
  <section class="panel">
    <div class="caption" role="status">
      (heading, hint) = caption()
      <h2>{heading}</h2>
      <p>
        <span>{hint}</span>
        if what_next() is some(prompt) { " " <span class="prompt">{prompt}</span> }
      </p>
    </div>
    <div class="middle" class.partying={session.stage == :party}>
      if session.mode == :playing { <Timing/> }
      <Actions/>
    </div>
    <Roster/>
  </section>
}

view Timing() {
  live soloist: Rattle? = match session.stage {
    :solo(rattle) if not session.is_warming_up => rattle
    else => session.spotlight
  }

  if @soloist is some(rattle) {
    <Recording rattle={rattle} song={session.game.band.songs[Int(rattle)]}/>
  } else if session.stage is :winding(rattle) | :holding(rattle) {
    <Attempt rattle={rattle}/>
    if session.game.tendril is some(tendril) { <Tightness tendril={tendril}/> }
  }
}

view Actions() {
  live is_complete = session.game.tendril is none

  <div class="actions">
    match session.mode {
      :waiting => <PlayButton
        label={if @is_complete { "Strike up the band" } else { "Start creeping" }}
      />
      :paused => <PlayButton label="Carry on"/>
      :playing | :no_sound => {}
    }
    if links.linked_band is not none {
      <Button on.press={session.go_home()}><Icon name={icons.sprout}/>"Grow your own"</Button>
    } else if @is_complete and (session.stage == :party or session.mode != :playing) {
      <Button on.press={copy_link()}><Icon name={icons.link}/>"Copy a link to your band"</Button>
    }
  </div>
}

action copy_link() {
  skip if running

  if await Clipboard.write(links.link_to(session.game.band)) {
    toasts.show("Copied. Whoever opens it hears your timing.", kind: :success)
  } else {
    toasts.show("This browser wouldn't copy the link.", kind: :error)
  }
}

view PlayButton(label: Str) {
  <Button class="primary play" autofocus on.press={session.play()}>
    <Icon name={icons.play}/>
    {label}
  </Button>
}
