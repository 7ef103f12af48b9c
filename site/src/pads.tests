import test_tabs { BrowserTab, css, wait }
import ./controls { Side }
import ./helpers {
  Silence, card_title, chef_pose, open_ears_after_a_frame, start_flying, take_off_on_a_phone,
}
import ./sound { Speaker }

with test_tabs, Speaker = Silence {}

fn pressed_pads(tab: BrowserTab) -> List<Text> { tab.texts(css(".pad[aria-pressed=true] span")) }

test "two thumbs lift him off, and each ear shuts when its own thumb is lifted" {
  set_time_limit(120s)
  (first, first_ear, second, second_ear) = each(
    ("Left ear", Side.left, "Right ear", Side.right),
    ("Right ear", Side.right, "Left ear", Side.left),
  )
  tab = take_off_on_a_phone(360, 640, is_animated: true)
  tab.finger_down(first, 30, 30, finger: 1)
  expect open_ears_after_a_frame(tab) == [first_ear] and chef_pose(tab).y == 36.0
  tab.finger_down(second, 30, 30, finger: 2)
  wait(500ms)
  expect open_ears_after_a_frame(tab) == [:left, :right]
    and pressed_pads(tab) == ["Left ear", "Right ear"]
  expect chef_pose(tab).y > 80.0 and chef_pose(tab).x == 140.0 and chef_pose(tab).lean == 0.0

  tab.finger_up(finger: 1)
  expect open_ears_after_a_frame(tab) == [second_ear] and pressed_pads(tab) == [second]
  tab.finger_down(first, 30, 30, finger: 1)
  expect open_ears_after_a_frame(tab) == [:left, :right]
  tab.finger_up(finger: 2)
  expect open_ears_after_a_frame(tab) == [first_ear] and pressed_pads(tab) == [first]
  tab.finger_up(finger: 1)
  expect open_ears_after_a_frame(tab) == []
}

test "thumbs that slide off their pads keep the ears open until they're lifted" {
  set_time_limit(120s)
  tab = take_off_on_a_phone(360, 640, is_animated: true)
  tab.finger_down("Left ear", 30, 30, finger: 1)
  tab.finger_down("Right ear", 30, 30, finger: 2)
  tab.finger_move("Left ear", 30, -200, finger: 1)
  tab.finger_move("Right ear", 100, -200, finger: 2)
  expect open_ears_after_a_frame(tab) == [:left, :right]
  tab.finger_up(finger: 1)
  expect open_ears_after_a_frame(tab) == [:right] and pressed_pads(tab) == ["Right ear"]
  tab.finger_up(finger: 2)
  expect open_ears_after_a_frame(tab) == []
}

test "two fingers on one pad open one ear, until both are lifted" {
  set_time_limit(120s)
  tab = take_off_on_a_phone(360, 640, is_animated: true)
  tab.finger_down("Left ear", 30, 30, finger: 1)
  tab.finger_down("Left ear", 90, 30, finger: 2)
  expect open_ears_after_a_frame(tab) == [:left]
  tab.finger_up(finger: 1)
  expect open_ears_after_a_frame(tab) == [:left]
  tab.finger_up(finger: 2)
  expect open_ears_after_a_frame(tab) == []
}

test "when the phone takes the touches away, both ears shut" {
  set_time_limit(120s)
  tab = take_off_on_a_phone(360, 640, is_animated: true)
  tab.finger_down("Left ear", 30, 30, finger: 1)
  tab.finger_down("Right ear", 30, 30, finger: 2)
  expect open_ears_after_a_frame(tab) == [:left, :right]
  tab.cancel_touch()
  expect open_ears_after_a_frame(tab) == []
}

test "a crash that's flown with thumbs can be retried with one, however the phone is held" {
  set_time_limit(120s)
  tab = take_off_on_a_phone(360, 640, is_animated: true)
  (width, height) = each((360, 640), (640, 360))
  tab.resize(width, height)
  tab.set_frame_rate(10)
  tab.finger_down("Left ear", 30, 30, finger: 1)
  tab.finger_down("Right ear", 30, 30, finger: 2)
  wait(1500ms)
  tab.finger_up(finger: 1)
  tab.finger_up(finger: 2)
  wait(3s)
  expect card_title(tab) == "Flat as a crêpe"
  tab.tap("Retry last landing")
  expect tab.count(css(".outcome")) == 0 and chef_pose(tab).y == 36.0
}

test "a pad holds its ear open for as long as it's pressed, and works together with a key" {
  set_time_limit(120s)
  tab = start_flying()
  wait(1s)
  tab.finger_down("Right ear", 10, 10)
  expect open_ears_after_a_frame(tab) == [:right]
  tab.key_down("left")
  expect open_ears_after_a_frame(tab) == [:left, :right] and chef_pose(tab).y > 36.0
  tab.key_up("left")
  tab.finger_up()
  expect open_ears_after_a_frame(tab) == []
}

test "a thumb that's lifted during a pause doesn't leave an ear open" {
  set_time_limit(120s)
  tab = start_flying()
  wait(1s)
  tab.finger_down("Left ear", 10, 10)
  tab.press("p")
  tab.finger_up()
  tab.click("Resume")
  expect open_ears_after_a_frame(tab) == []
}
