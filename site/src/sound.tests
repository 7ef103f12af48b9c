import test_tabs { css, open_tab, wait }
import ./helpers { hold }

// The other page tests have a silent speaker. This one can't listen either, but it fails if the
// browser refuses any of the calls.
test "the browser's own audio plays a hiss and a landing" with test_tabs {
  set_time_limit(120s)
  tab = open_tab("/")
  tab.set_frame_rate(10)
  tab.click("Play")
  tab.click("Take off")
  hold(tab, ["left", "right"], 500ms)
  expect tab.count(css(".steam-left")) == 1
  wait(1500ms)
  expect tab.count(css(".steam-left")) == 0 and tab.count(css("[role=alert]")) == 0
}
