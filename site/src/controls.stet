// The buttons in the corner of the sky.
import icons { Icon }
import widgets/dialog
import ./focus
import ./links
import ./loud_band { LoudBandSwitch }
import ./panel/button { Button }
import ./session
import ./sound_check { SoundCheck }

var is_checking_sound = false

pub view Controls() {
  <div class="controls">
    if not session.game.band.songs.is_empty() and links.linked_band is none {
      <Button on.press={ask_to_start_over()}>
        <Icon name={icons.rotate_ccw}/><span>"Start over"</span>
      </Button>
    }
    if loud_band.is_offered { <LoudBandSwitch/> }
    <Button on.press={check_sound()}>
      <Icon name={icons.headphones}/><span>"Sound check"</span>
    </Button>
    if session.mode == :playing {
      <Button on.press={session.pause()}><Icon name={icons.pause}/><span>"Pause"</span></Button>
    }
  </div>
  if @is_checking_sound { <SoundCheck on.close={end_sound_check()}/> }
}

fn check_sound() {
  session.pause()
  @is_checking_sound = session.wake_speaker()
}

// A dialog that a key opened hands the focus back to its button, where Space would open it again.
fn end_sound_check() {
  @is_checking_sound = false
  focus.return_to_field()
}

action ask_to_start_over() {
  skip if running

  session.pause()
  if await dialog.confirm(
    "Start over on the {session.bus.title.lower_ascii()}?",
    detail: "Its band will hop off, and it will rattle again. The other buses keep theirs.",
    accept: "Clear the bus",
    is_destructive: true,
  ) {
    session.start_over()
  }

  // Start creeping takes the focus as it appears, and a second Enter would press it.
  focus.return_to_field()
}
