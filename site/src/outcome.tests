import test_tabs { BrowserTab, css, open_tab, wait }
import ./helpers {
  Pose, Silence, bring_up, card_title, chef_pose, fly, hold, psi_shown, saved_shown, start_flying,
  starting_pose, time_shown, to_the_cake, to_the_guests_angry,
}
import ./routes
import ./sound { Speaker }

with test_tabs, Speaker = Silence {}

// He hits the dining room's floor from below, and falls all the way back.
fn crash_from_the_cake(tab: BrowserTab) {
  hold(tab, ["left", "right"], 2500ms)
  wait(1700ms)
  expect tab.count(css(".crash-warning")) == 1
  wait(2s)
}

test "after a crash, a retry puts him back on his last landing with the cake still saved" {
  set_time_limit(120s)
  tab = start_flying()
  fly(tab, to_the_cake)
  (pose, psi) = (chef_pose(tab), psi_shown(tab))
  crash_from_the_cake(tab)
  expect card_title(tab) == "Flat as a crêpe" and not tab.is_visible("Back to last repair")
  expect tab.count(css(".beam")) == 0
  tab.press("enter")
  expect card_title(tab) == ""
    and tab.count(css(".crash-warning")) == 0
    and tab.count(css(".beam")) == 1
  expect chef_pose(tab) == pose and psi_shown(tab) == psi
  expect saved_shown(tab) == "1 of 2"
}

test "a crash on his head before any landing can be retried from the start" {
  tab = open_tab("/")
  bring_up(tab, :too_tilted)
  tab.press("r")
  expect card_title(tab) == "" and psi_shown(tab) == 0
  expect chef_pose(tab) == starting_pose
}

test "R retries in mid-air, and again and again" {
  tab = start_flying()
  fly(tab, to_the_cake)
  pose = chef_pose(tab)
  for key in ["r", "shift+r", "r"] {
    hold(tab, ["left", "right"], 700ms)
    expect chef_pose(tab) != pose
    tab.press(key)
    expect chef_pose(tab) == pose
  }
}

// No claim stops game.stet from keeping an earlier session and putting it back.
test "no pause, setting or retry brings the cake back, whichever of them came before the repair" {
  set_time_limit(120s)
  tab = start_flying()
  wait(1s)
  pause_and_retry(tab)
  fly(tab, to_the_cake)
  pause_and_retry(tab)
  expect saved_shown(tab) == "1 of 2" and chef_pose(tab).y == 106.0
}

// Each way to pause, resume and retry, with the settings switched there and back.
fn pause_and_retry(tab: BrowserTab) {
  for key in ["r", "p", "p", "escape"] { tab.press(key) }
  for name in ["Sound", "Sound", "Left key flies left", "Left key flies left", "Resume", "Pause"] {
    tab.click(name)
  }

  tab.click("Resume")
  tab.click("Retry")
}

test "starting over brings every mistake back, and empties the boiler" {
  set_time_limit(120s)
  tab = start_flying()
  fly(tab, to_the_cake)
  crash_from_the_cake(tab)
  tab.click("Start over")
  tab.click("Take off")
  expect psi_shown(tab) == 0
  expect tab.count(css(".station.ruined")) == 2 and chef_pose(tab).x == 140.0
}

test "a chef who is stranded by a gentle landing can go back to his last repair" {
  set_time_limit(120s)
  tab = start_flying()
  fly(tab, to_the_cake + [:pass(330, 190), :land(200, 0), :cool_to(0)])
  expect card_title(tab) == "Out of steam"
  tab.click("Back to last repair")
  expect card_title(tab) == "" and chef_pose(tab).y == 106.0 and psi_shown(tab) > 90
}

test "arriving angry shocks the guests, and that landing can be retried too" {
  set_time_limit(120s)
  tab = start_flying()
  fly(tab, to_the_guests_angry)
  expect card_title(tab) == "The chef boils over!" and tab.count(css(".dining-room.shocked")) == 1
  expect psi_shown(tab) > 25 and tab.has_text(css(".outcome"), "at {psi_shown(tab)} psi")
  tab.click("Retry last landing")
  expect chef_pose(tab).y == 396.0 and saved_shown(tab) == "2 of 2"
}

test "the dining room turns him away while a dish is ruined" {
  set_time_limit(120s)
  tab = start_flying()
  fly(tab, to_the_cake + [:pass(450, 470), :pass(270, 600), :pass(270, 790), :land(500, 680)])
  expect card_title(tab) == "" and tab.is_visible("The guests are still waiting for 1 dish.")
}

test "a retry after a win goes back to the sauce with the clock running, and keeps the record" {
  set_time_limit(120s)
  tab = start_flying()
  fly(tab, routes.route(:bistro))
  (record, time) = (tab.stored(:local, "chef-records"), time_shown(tab))
  expect tab.count(css(".awards .won")) == 3 and record is not none
  tab.press("r")
  expect card_title(tab) == "" and saved_shown(tab) == "2 of 2"
  expect chef_pose(tab) == Pose { x: 151.0, y: 396.0, lean: 0.0 }
  expect time_shown(tab) == time
  wait(1s)
  expect time_shown(tab) > time and tab.stored(:local, "chef-records") == record
}
