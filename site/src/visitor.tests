// Ways to open the page.
import test_tabs { BrowserTab, open_blank_tab, open_tab }
import ./listener { listen_to, mirror }
import ./rules/buses { Bus }
import ./rules/cast { Rattle }
import ./sample_bands { key_of, save_of }

pub fn open_game(address: Str = "/") -> BrowserTab {
  tab = open_tab(address)
  tab.set_frame_rate(5)
  tab
}

// Opens the page for someone who has already won the first creatures of a bus's full band.
pub fn open_saved_game(won: Int, bus: Bus = :school) -> BrowserTab {
  tab = open_game()
  tab.store(:unsent, key_of(bus), save_of(bus, won))
  for _ in 0..Int(bus) { tab.press("right") }
  tab.reload()
  tab
}

// Opens the school bus on a touch screen, whose buttons are larger.
pub fn open_on_touch_screen(width: Int, height: Int, won: Int = 0) -> BrowserTab {
  tab = open_blank_tab()
  tab.add_touch_screen()
  tab.resize(width, height)
  tab.visit("/")
  tab.set_frame_rate(5)
  tab.store(:unsent, key_of(:school), save_of(:school, won))
  tab
}

// Starts a game, and listens to the count-in's knocks of the mirror.
pub fn start_game(bus: Bus = :school) -> BrowserTab {
  tab = open_game()
  for _ in 0..Int(bus) { tab.press("right") }
  tab.click("Start creeping")
  listen_to(mirror, Rattle.mirror.rhythm(bus).onsets.size)
  tab
}
