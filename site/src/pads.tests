import test_tabs { BrowserTab, css, wait }
import ./helpers { Silence, chef_pose, start_flying, start_planning }
import ./sound { Speaker }

with test_tabs, Speaker = Silence {}

fn open_ears(tab: BrowserTab) -> Int {
  wait(100ms)
  tab.count(css(".chef .jet"))
}

test "a pad holds its ear open for as long as it's pressed, and works together with a key" {
  set_time_limit(120s)
  tab = start_flying()
  wait(1s)
  tab.finger_down("Right ear", 10, 10)
  expect open_ears(tab) == 1 and tab.attribute(css(".chef .jet"), "data-side") == "1"
  tab.key_down("left")
  expect open_ears(tab) == 2 and chef_pose(tab).y > 36.0
  tab.key_up("left")
  tab.finger_up()
  expect open_ears(tab) == 0
}

test "a thumb that's lifted during a pause doesn't leave an ear open" {
  set_time_limit(120s)
  tab = start_flying()
  wait(1s)
  tab.finger_down("Left ear", 10, 10)
  tab.press("p")
  tab.finger_up()
  tab.click("Resume")
  expect open_ears(tab) == 0
}

test "with the ears swapped, the left key opens the right ear, and the page says so" {
  tab = start_planning()
  tab.click("Left key flies left")
  tab.click("Kitchens")
  expect tab.has_text(css(".keys li:first-child"), "Right ear tips him left")
  tab.click("Play")
  tab.click("Take off")
  wait(1s)
  tab.key_down("left")
  expect open_ears(tab) == 1 and tab.attribute(css(".chef .jet"), "data-side") == "1"
  expect tab.texts(css(".pad.left[aria-pressed=true] span")) == ["Right ear"]
}

test "on a phone, the pads and the buttons are all on the screen" {
  tab = start_planning()
  tab.resize(360, 640)
  tab.click("Take off")
  for name in ["Left ear", "Right ear", "Retry", "Pause"] {
    box = tab.bounding_box(name)
    expect 0.0 <= box.x
      and box.x + box.width <= 360.0
      and 0.0 <= box.y
      and box.y + box.height <= 640.0
  }
}
