// Reads what the page shows.
import test_tabs { BrowserTab, css }
import ./listener { listen_for, wait_until }
import ./rules/buses { Bus }

pub fn heading(tab: BrowserTab) -> Text { tab.texts(css(".caption h2")).join("") }

pub fn wait_for_heading(tab: BrowserTab, text: Str) {
  for _ in 0..60 {
    if heading(tab) == text { return }
    listen_for(200ms)
  }

  panic("the page says \"{heading(tab)}\", and not \"{text}\"")
}

pub fn shown_bus(tab: BrowserTab) -> Bus {
  picture = tab.attribute(css(".scene"), "aria-label") else ""
  Bus.all.first_where(bus => picture.starts_with("An old {bus.name} bus"))
    else panic("no bus shows")
}

pub fn progress(tab: BrowserTab) -> List<Text> { tab.texts(css(".buses small")) }

pub fn turns(tab: BrowserTab) -> Int { tab.count(css(".turn.done")) }

// Frames count the notes that have gone by, so this has them come quickly for the last stretch.
pub fn turns_at(tab: BrowserTab, time: Int) -> Int {
  tab.set_frame_rate(60)
  wait_until(time - 40)
  wait_until(time)
  tab.set_frame_rate(5)
  turns(tab)
}

pub fn held_notes(tab: BrowserTab) -> Int { tab.count(css(".berry.done")) }
