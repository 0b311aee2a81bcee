// The switch that turns the band up.
import icons { Icon }
import ./keepsake
import ./panel/button { Button }

// A friend's band is complete, so the switch would make no difference to it.
pub live is_offered = keepsake.linked_band is none

pub view LoudBandSwitch() {
  <Button
    role="switch"
    aria-checked={keepsake.is_band_loud}
    on.press={keepsake.save_loud_band(not keepsake.is_band_loud)}
  >
    <Icon name={if keepsake.is_band_loud { icons.volume_2 } else { icons.volume_1 }}/>
    <span>"Loud band"</span>
  </Button>
}
