import test_tabs { BrowserTab, css, wait }
import ./helpers { Silence, start_flying }
import ./sound { Speaker }

with test_tabs, Speaker = Silence {}

fn facing(tab: BrowserTab) -> Text? { tab.attribute(css(".chef"), "data-facing") }

test "a tap that's over before the next frame still turns him round" {
  tab = start_flying()
  wait(1s)
  if each(true, false) { tab.press("right") } else { tab.click("Right ear") }
  wait(100ms)
  expect facing(tab) == "left"
}
