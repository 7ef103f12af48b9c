// What covers what, on screens of every shape.
import test_tabs { BrowserTab, css, wait }
import ./helpers { Silence, hold }
import ./sound { Speaker }

with test_tabs, Speaker = Silence {}

// Frames are slow in Chromium, so this asks for few of them.
fn start_at(width: Int, height: Int) -> BrowserTab {
  tab = test_tabs.open_blank_tab()
  tab.add_touch_screen()
  tab.set_reduced_motion(true)
  tab.resize(width, height)
  tab.visit("/")
  tab.set_frame_rate(10)
  tab.click("Play")
  tab.click("Take off")
  wait(2s)
  tab
}

fn crash(tab: BrowserTab) {
  hold(tab, ["left", "right"], 1500ms)
  wait(3s)
  expect tab.is_visible("Flat as a crêpe")
}

test "on a phone that's held sideways, Start over doesn't appear under the player's thumb" {
  set_time_limit(120s)
  tab = start_at(568, 270)
  crash(tab)
  expect not tab.bounding_box("Start over").overlaps(tab.bounding_box("Right ear"))
}

test "on a phone that's held sideways, the clock and the chef can be seen" {
  set_time_limit(120s)
  tab = start_at(568, 270)
  expect not tab.bounding_box(css(".time")).overlaps(tab.bounding_box("Left ear"))
  expect not tab.bounding_box(css(".chef")).overlaps(tab.bounding_box(css(".advice")))
}

test "on a narrow phone, Pause is on the screen" {
  set_time_limit(120s)
  pause = start_at(320, 480).bounding_box("Pause")
  expect pause.x + pause.width <= 320.0
}
