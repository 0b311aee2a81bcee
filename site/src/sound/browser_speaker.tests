import test_tabs { css, open_tab, wait }

// Real sound runs in real time, so this can't check any timing. test/real-sound.mjs does that.
test "the real speaker starts, takes a tap, pauses and carries on" with test_tabs {
  set_time_limit(120s)
  tab = open_tab("/")
  tab.set_frame_rate(5)
  for button in ["Start creeping", "Carry on"] {
    tab.click(button)
    wait(400ms)
    tab.press("space")
    tab.click("Pause")
    expect tab.texts(css("h2")) == ["Paused"]
  }
}
