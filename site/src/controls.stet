// The buttons in the corner of the sky.
import icons { Icon }
import widgets/dialog
import ./keepsake
import ./panel/button { Button }
import ./session

pub view Controls() {
  <div class="controls">
    if not session.game.band.is_empty() and keepsake.linked_band is none {
      <Button on.press={ask_to_start_over()}>
        <Icon name={icons.rotate_ccw}/><span>"Start over"</span>
      </Button>
    }
    if session.mode == :playing {
      <Button on.press={session.pause()}><Icon name={icons.pause}/><span>"Pause"</span></Button>
    }
  </div>
}

action ask_to_start_over() {
  skip if running

  session.pause()
  if await dialog.confirm(
    "Start over?",
    detail: "Your band will hop off, and the bus will rattle again.",
    accept: "Clear the bus",
    is_destructive: true,
  ) {
    session.start_over()
  }
}
