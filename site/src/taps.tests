// Tapping a button while other fingers are on the screen.
import test_tabs { BrowserTab, css, wait }
import ./game
import ./helpers { Pose, Silence, chef_pose, start_at }
import ./sound { Speaker }

with test_tabs, Speaker = Silence {}

fn tap_with_second_finger(tab: BrowserTab, button: Str) {
  tab.finger_down(button, 20, 20, finger: 2)
  tab.finger_up(finger: 2)
}

fn open_ears(tab: BrowserTab) -> List<Text> {
  wait(100ms)
  sides = [("left", "-1"), ("right", "1")]
  sides.filter(it => tab.count(css(".chef .jet[data-side='{it.1}']")) == 1).map(it => "{it.0}")
}

test "Pause takes a tap while the other thumb is on a pad" {
  set_time_limit(120s)
  tab = start_at(390, 664)
  tab.finger_down("Left ear", 30, 30)
  tap_with_second_finger(tab, "Pause")
  expect tab.is_visible("Resume")
  tab.finger_up()
  wait(1s)
  tab.tap("Resume")
  expect tab.texts(css(".time")) == ["0:02.0"] and open_ears(tab) == []
}

test "a thumb retries once while the other is on a pad, and that ear stays open" {
  set_time_limit(120s)
  (button, climb, fall) = each(("Retry last landing", 1500ms, 3s), ("Retry", 800ms, 0s))
  tab = start_at(390, 664)
  tab.finger_down("Left ear", 30, 30)
  tab.finger_down("Right ear", 30, 30, finger: 2)
  wait(climb)
  tab.finger_up(finger: 2)
  wait(fall)
  expect tab.count(css(".outcome")) == if button == "Retry" { 0 } else { 1 }
  tap_with_second_finger(tab, button)
  expect tab.count(css(".outcome")) == 0 and open_ears(tab) == ["left"]
  expect chef_pose(tab) == Pose { x: 140.0, y: 36.0, lean: 0.0 }
  expect game.shift.retries == 1
}
