// Turning the band up, by its switch or with the arrow keys.
import icons { Icon }
import ./focus { is_dialog_open }
import ./keepsake
import ./panel/button { Button }
import ./rules/game { Game }
import ./session
import ./sound/speaker { Speaker }

// A friend's band is complete, so the switch would make no difference to it.
pub live is_offered = keepsake.linked_band is none

pub view LoudBandSwitch() {
  <Button
    role="switch"
    aria-checked={keepsake.is_band_loud}
    on.press={keepsake.save_loud_band(not keepsake.is_band_loud)}
  >
    <Icon name={if keepsake.is_band_loud { icons.volume_2 } else { icons.volume_1 }}/>
    <span>"Loud band"</span>
  </Button>
}

// With Alt or the like, an arrow belongs to the browser.
pub fn press_arrow(event: KeyEvent) {
  // It isn't a tap, makes no sound of its own, and doesn't start or pause the game.
  claim Game.tap never called and Speaker.play never called
  claim session.play never called and session.pause never called

  if event.ctrl or event.alt or event.meta or not @is_offered or is_dialog_open() { return }
  event.prevent_default()
  keepsake.save_loud_band(event.key == "ArrowUp")
}
