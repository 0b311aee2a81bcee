// The player's choices, which the browser keeps for every bus and tab.
import storage
import ./keepsake { is_band_key }
import ./rules/buses { Bus }
import ./rules/lag { Lag }

pub type Setting = bus(Bus) | lag(Lag) | loud_band(Bool)

live saved_bus = storage.slot<Text>("kudzu-bus", "")
live saved_lag = storage.slot<Int>("kudzu-lag", 0)
live saved_loud_band = storage.slot<Bool>("kudzu-loud-band", false)

pub live last_bus: Bus = Bus.from_name(@saved_bus.value) else :school
pub live lag_ms: Lag = Lag.of(@saved_lag.value) else 0
pub live is_band_loud = @saved_loud_band.value

pub fn save(setting: Setting) {
  // No setting overwrites a band.
  claim before Storage.set(_, key, _) { not is_band_key(key) }

  match setting {
    :bus(chosen) => @saved_bus.set(chosen.name)
    :lag(measured) => @saved_lag.set(measured)
    :loud_band(is_on) => @saved_loud_band.set(is_on)
  }
}
