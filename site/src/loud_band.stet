// The switch that turns the band up.
import icons { Icon }
import ./links
import ./panel/button { Button }
import ./settings

// A friend's band is complete, so the switch would make no difference to it.
pub live is_offered = links.linked_band is none

pub view LoudBandSwitch() {
  <Button
    role="switch"
    aria-checked={settings.is_band_loud}
    on.press={settings.save(:loud_band(not settings.is_band_loud))}
  >
    <Icon name={if settings.is_band_loud { icons.volume_2 } else { icons.volume_1 }}/>
    <span>"Loud band"</span>
  </Button>
}
