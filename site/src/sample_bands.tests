// A finished band for each bus, and how one is stored.
import json
import ./rules/buses { Bus }

// A whole band, as it's saved and linked.
pub const full_band = "-20.650.1300.1950_600.930.1900_320.960.1600.2240_10.500.1000.1900.2300"
  + "_-60.480.990.1650.2000_300.850.1290.1700.2100_30.500.700.1100.1400.1800"
  + "_0.350.470.760.1500.1790.2200"

// In these two, the first creature is 1 ms late, the second 2 ms, and so on.
pub const full_church_band = "1.1021.1531.2551_512.1022.2042.2552_3.513.853.1533.2043"
  + "_4.344.1024.1534.2384_5.855.1365.2045.2385_346.856.1876.2386.2896"
  + "_7.347.517.1367.1877.2387_8.348.858.1028.1878.2388.2898"

pub const full_tour_band = "1.601.1201_602.1502.1802_303.903.1503.1803"
  + "_4.454.904.1204_5.305.755.1055.1805_156.606.906.1656.1956"
  + "_7.457.607.1357.1507.1807_8.308.458.758.1358.1508.1958"

pub table key_of(bus: Bus) -> Str {
  :school => "kudzu-band"
  :church => "kudzu-church-band"
  :tour   => "kudzu-tour-band"
}

// The first creatures of a bus's full band, as they're stored.
pub fn save_of(bus: Bus, won: Int) -> Text {
  band: Text = match bus {
    :school => full_band
    :church => full_church_band
    :tour => full_tour_band
  }

  json.quote(band.split('_').list()[..won].join("_"))
}
