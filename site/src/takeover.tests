// Taking the chef from the autopilot, on the page.
import test_tabs { BrowserTab, css, open_tab, wait }
import ./helpers {
  Silence, advice_shown, bistro_demonstration, chef_facing, chef_pose, enter, flight_readings, fly,
  hold, leg_name, move_to_top, plan_on_a_phone, psi_shown, saved_and_time, start_planning,
  starting_pose, take_over_at_the_last_moment, ticket_dishes, ticket_names, verdict_shown,
}
import ./routes
import ./sound { Speaker }

with test_tabs, Speaker = Silence {}

fn start_watching() -> BrowserTab {
  tab = start_planning()
  tab.click("Show me")
  tab
}

fn commands_shown(tab: BrowserTab) -> List<Str> {
  ["Stop", "Retry", "Pause"].filter(it => tab.is_visible(it))
}

// From 0:02 in the Bistro, `press` holds his right ear open for a second.
fn expect_to_turn_his_back(tab: BrowserTab, press: fn()) {
  expect chef_pose(tab) == starting_pose
    and psi_shown(tab) == 36
    and commands_shown(tab) == ["Stop"]
  press()
  expect chef_facing(tab) == "left" and psi_shown(tab) == 28
  wait(10s)
  expect chef_pose(tab) == starting_pose and psi_shown(tab) == 28
  expect saved_and_time(tab) == ["0 of 2", "0:13.0"] and tab.count(css(".station.ruined")) == 2
  expect commands_shown(tab) == ["Retry", "Pause"]
}

test "the press that takes over opens its ear, and the autopilot presses nothing more" {
  set_time_limit(120s)
  (key, is_swapped) = each(("right", false), ("d", false), ("left", true))
  tab = start_planning()
  if is_swapped { tab.click("Left key flies left") }
  tab.click("Show me")
  wait(2s)
  expect_to_turn_his_back(tab, () => hold(tab, [key], 1s))
}

test "on a phone, a thumb takes over, and holds its ear open until it's lifted" {
  set_time_limit(120s)
  tab = plan_on_a_phone(390, 664, is_animated: true)
  tab.set_frame_rate(10)
  tab.tap("Show me")
  wait(2s)
  expect_to_turn_his_back(tab, () => {
    tab.finger_down("Right ear", 30, 30)
    wait(1s)
    tab.finger_up()
  })
}

test "the advice invites a takeover until there has been one" {
  tab = start_watching()
  wait(1s)
  expect advice_shown(tab)
    == "The autopilot has the same two keys as you. Press either one to take over."
  tab.right_click("Left ear")
  expect commands_shown(tab) == ["Stop"]
  tab.click("Left ear")
  expect advice_shown(tab) == "Fallen cake! Let him glare, and the pressure builds."
}

test "taken over in mid-air, he carries on, and Retry goes back to the autopilot's landing" {
  set_time_limit(120s)
  tab = start_watching()
  wait(11s)
  before = flight_readings(tab)

  // He has 70.4 psi, which the gauge rounds up.
  expect psi_shown(tab) == 71 and saved_and_time(tab) == ["1 of 2", "0:11.0"]
  tab.press("a")
  expect flight_readings(tab) == before
  wait(50ms)
  expect chef_pose(tab).y > before.0.y
  wait(3s)
  expect tab.is_visible("Flat as a crêpe") and chef_pose(tab).y == 106.0
  tab.click("Retry last landing")
  expect 470.0 <= chef_pose(tab).x <= 630.0 and chef_pose(tab).y == 106.0
  expect psi_shown(tab) == 100 and saved_and_time(tab)[0] == "1 of 2"
}

test "a pause after taking over has the legs that are left, the same order and no verdict" {
  set_time_limit(120s)
  tab = open_tab("/")
  tab.set_frame_rate(10)
  enter(tab, :patisserie)
  move_to_top(tab, :souffle)
  move_to_top(tab, :cake)
  tab.click("Test my plan")
  tab.click("Watch my plan")
  wait(40s)
  tab.press("left")
  tab.press("p")
  expect ticket_names(tab) == ["Perfect cake", "Sunken soufflé", "Burning sauce"]
  expect verdict_shown(tab) == "" and not tab.is_visible("Watch my plan")
  expect tab.count(css(".plan-line")) == 3
  for leg in [
    "2 of 4: to the sunken soufflé",
    "3 of 4: to the burning sauce",
    "4 of 4: to the dining room",
  ] {
    tab.click("Next leg")
    expect leg_name(tab) == "Leg {leg}"
  }

  tab.click("Start over")
  expect tab.count(css(".station.ruined")) == 3
  expect ticket_dishes(tab) == [:cake, :souffle, :sauce]
  tab.click("Take off")
  expect saved_and_time(tab) == ["0 of 3", "0:00.0"] and psi_shown(tab) == 0
}

test "a key that was already down doesn't take over, until it's pressed again" {
  set_time_limit(120s)
  tab = start_planning()
  tab.key_down("d")
  tab.key_repeat("d")
  tab.click("Show me")

  // Leaving the window makes the page forget which keys are down.
  if each(false, true) {
    tab.hide()
    tab.show()
  }

  for _ in 0..89 {
    tab.key_repeat("d")
    wait(100ms)
  }

  tab.press("r")
  tab.press("p")
  expect saved_and_time(tab) == ["1 of 2", "0:08.9"] and commands_shown(tab) == ["Stop"]
  tab.key_up("d")
  expect commands_shown(tab) == ["Stop"]
  tab.key_down("d")
  expect commands_shown(tab) == ["Retry", "Pause"]
}

test "the flight behind the title can't be taken over" {
  set_time_limit(120s)
  tab = open_tab("/")
  tab.press("left")
  hold(tab, ["right"], 9s)
  expect tab.is_visible("Play")
    and commands_shown(tab) == []
    and tab.count(css(".station.ruined")) == 1
}

test "a demonstration that has ended can't be taken over, and the verdict outlasts it" {
  set_time_limit(120s)
  tab = start_planning()
  tab.set_frame_rate(10)
  tab.click("Test my plan")
  tab.click("Show me")
  wait(bistro_demonstration + 1s)
  tab.press("left")
  tab.click("Right ear")
  wait(1s)
  expect advice_shown(tab) == ""
  expect tab.is_visible("That's one way to do it") and saved_and_time(tab) == ["2 of 2", "0:23.2"]
  tab.click("My turn")
  expect tab.is_visible("Watch my plan") and tab.count(css(".station.ruined")) == 2
}

test "a tap in the planner isn't kept for a takeover, and one at 0:00 can be started over" {
  tab = start_planning()
  tab.press("right")
  tab.click("Show me")
  tab.press("left")
  if each(false, true) {
    tab.press("p")
    expect tab.is_visible("Start over") and not tab.is_visible("Take off")
  } else {
    wait(1s)
    expect chef_facing(tab) == "right" and psi_shown(tab) == 18
  }
}

test "a flight that's taken over earns no stars, even after a pause, and the next one does" {
  set_time_limit(120s)
  tab = start_watching()
  take_over_at_the_last_moment(tab)
  if each(false, true) {
    tab.press("p")
    tab.click("Resume")
  }

  wait(1s)
  expect tab.is_visible("Dinner is served!") and tab.count(css(".awards")) == 0
  expect tab.is_visible("You took over from the autopilot. Fly it from the start to earn stars.")
  expect tab.stored(:local, "chef-records") is none
  tab.click("Fly it again")
  tab.click("Take off")
  fly(tab, routes.route(:bistro))
  expect tab.count(css(".awards .won")) == 3 and tab.stored(:local, "chef-records") is not none
}

test "a double tap on Show me leaves the demonstration to play" {
  set_time_limit(120s)
  tab = plan_on_a_phone(360, 560)
  tab.set_frame_rate(20)
  button = tab.bounding_box("Show me")
  tab.tap("Show me")
  wait(150ms)

  // The second tap falls on the pad that has come up there.
  pad = tab.bounding_box("Right ear")
  (x, y) = (button.x + button.width / 2.0 - pad.x, button.y + button.height / 2.0 - pad.y)
  tab.finger_down("Right ear", x, y)
  tab.finger_up()
  expect commands_shown(tab) == ["Stop"]
  wait(8750ms)
  expect saved_and_time(tab) == ["1 of 2", "0:08.9"] and commands_shown(tab) == ["Stop"]
}

test "a pad takes over at 0:01, and a key at 0:00.1" {
  set_time_limit(120s)
  is_key = each(false, true)
  tab = plan_on_a_phone(360, 560)
  tab.set_frame_rate(20)
  tab.tap("Show me")
  wait(if is_key { 100ms } else { 1s })
  if is_key { tab.press("right") } else { tab.tap("Right ear") }
  expect commands_shown(tab) == ["Retry", "Pause"]
}

test "a press on a pad in any demonstration's first half second never takes over, and the next does" {
  set_time_limit(120s)
  (start, pad) = each(("Show me", "Left ear"), ("Watch my plan", "Right ear"))
  (delay, is_early) = each((0ms, true), (450ms, true), (500ms, false))
  tab = start_planning()
  tab.set_frame_rate(20)
  tab.click("Test my plan")
  tab.click(start)
  wait(delay)
  tab.hover(pad)
  tab.pointer_down()
  wait(1s)
  tab.pointer_up()
  expect (commands_shown(tab) == ["Stop"]) == is_early
  tab.click(pad)
  expect commands_shown(tab) == ["Retry", "Pause"]
}
