// Tapping a button while other fingers are on the screen.
import test_tabs { BrowserTab, css, wait }
import ./helpers {
  Card, Silence, bring_up, chef_pose, open_ears_after_a_frame, open_phone, retry_count,
  starting_pose, take_off_on_a_phone, time_shown,
}
import ./sound { Speaker }

with test_tabs, Speaker = Silence {}

fn tap_with_second_finger(tab: BrowserTab, button: Str) {
  tab.finger_down(button, 20, 20, finger: 2)
  tab.finger_up(finger: 2)
}

test "Pause takes a tap while the other thumb is on a pad" {
  set_time_limit(120s)
  tab = take_off_on_a_phone(390, 664)
  tab.finger_down("Left ear", 30, 30)
  tap_with_second_finger(tab, "Pause")
  expect tab.is_visible("Resume")
  tab.finger_up()
  wait(1s)
  tab.tap("Resume")
  expect time_shown(tab) == "0:02.0" and open_ears_after_a_frame(tab) == []
}

test "a thumb retries once while the other is on a pad, and that ear stays open" {
  set_time_limit(120s)
  (button, climb, fall) = each(("Retry last landing", 1500ms, 3s), ("Retry", 800ms, 0s))
  tab = take_off_on_a_phone(390, 664)
  tab.finger_down("Left ear", 30, 30)
  tab.finger_down("Right ear", 30, 30, finger: 2)
  wait(climb)
  tab.finger_up(finger: 2)
  wait(fall)
  expect tab.count(css(".outcome")) == if button == "Retry" { 0 } else { 1 }
  tap_with_second_finger(tab, button)
  expect tab.count(css(".outcome")) == 0 and open_ears_after_a_frame(tab) == [:left]
  expect chef_pose(tab) == starting_pose
  expect retry_count(tab) == 1
}

// What the first finger does while the second taps.
type Grip = off_the_screen | on_a_pad | on_the_kitchen | lifted_in_mid_tap | put_down_in_mid_tap

fn tap_with_grip(tab: BrowserTab, grip: Grip, button: Str) {
  if grip is :on_a_pad | :lifted_in_mid_tap { tab.finger_down("Left ear", 30, 30) }
  if grip == :on_the_kitchen { tab.finger_down(css(".stage"), 4, 4) }
  tab.finger_down(button, 20, 20, finger: 2)
  if grip == :lifted_in_mid_tap { tab.finger_up() }
  if grip == :put_down_in_mid_tap { tab.finger_down("Left ear", 30, 30) }
  tab.finger_up(finger: 2)
  if grip is not :off_the_screen | :lifted_in_mid_tap { tab.finger_up() }
}

test "each tap acts once, whatever the other finger did in it or in the tap before" {
  set_time_limit(120s)
  tab = take_off_on_a_phone(390, 664)
  for earlier_taps, grip in Grip.all.flat_map(it => [it, it, Grip.off_the_screen]) {
    tap_with_grip(tab, grip, "Retry")
    expect retry_count(tab) == earlier_taps + 1
  }
}

test "a finger that slides onto a button or off it doesn't press it" {
  set_time_limit(120s)
  (from, to) = each(("Right ear", "Retry"), ("Retry", "Right ear"), ("Retry", "Pause"))
  tab = take_off_on_a_phone(390, 664)
  if each(false, true) { tab.finger_down("Left ear", 30, 30) }
  tab.finger_down(from, 20, 20, finger: 2)
  tab.finger_move(to, 20, 20, finger: 2)
  tab.finger_up(finger: 2)
  expect retry_count(tab) == 0 and tab.is_visible("Pause")
}

test "every button beside the pads does what it does for a lone tap, with another finger down" {
  set_time_limit(120s)

  // Between them, these have every kind of card, and every button that's shown beside the pads.
  (card, button_count) = each(
    (none, 1),
    (some(Card.demonstration_over), 2),
    (some(Card.out_of_steam), 5),
    (some(Card.served), 4),
  )
  index = each(0..button_count)
  var outcomes = List<Text>()
  for grip in [Grip.off_the_screen, Grip.on_the_kitchen] {
    tab = open_phone(390, 664)
    if card is some(shown) {
      bring_up(tab, shown)
    } else {
      for name in ["Play", "Show me"] { tab.click(name) }
      wait(1s)
    }

    expect tab.count(css("button:not(.pad)")) == button_count
    commands = tab.count(css(".commands button"))
    button = if index < commands {
      css(".commands button:nth-child({index + 1})")
    } else {
      css(".outcome button:nth-child({index - commands + 1})")
    }

    before = tab.screen()
    tap_with_grip(tab, grip, button)
    outcomes.push(tab.screen())
    expect outcomes.last() != before
    tab.close()
  }

  expect outcomes[0] == outcomes[1]
}
