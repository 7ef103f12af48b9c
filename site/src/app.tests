import test_tabs { css, wait }
import ./helpers {
  Silence, chef_facing, chef_pose, dishes_with, fly, hold, open_ears, open_ears_after_a_frame,
  psi_shown, saved_shown, start_flying, starting_pose, to_the_cake,
}
import ./routes
import ./sound { Speaker }

with test_tabs, Speaker = Silence {}

test "both ears lift him straight up, with a jet from each" {
  tab = start_flying()
  expect chef_pose(tab) == starting_pose
  wait(2s)
  tab.key_down("left")
  tab.key_down("right")
  wait(800ms)
  expect open_ears(tab) == [:left, :right] and tab.count(css(".puffs circle")) > 10
  expect tab.attribute(css(".steam-left"), "width")?.to_float() == F64(psi_shown(tab)) / 2.0
  expect chef_pose(tab).y > 120.0 and chef_pose(tab).x == 140.0
}

test "the left ear blows on the left, and tips him to the right" {
  tab = start_flying()
  wait(2s)
  hold(tab, ["a", "d"], 600ms)
  tab.key_down("a")
  wait(300ms)
  expect open_ears(tab) == [:left]
  expect chef_pose(tab).lean > 10.0
}

test "on the ground, one ear only turns him round" {
  tab = start_flying()
  wait(2s)
  hold(tab, ["right"], 500ms)
  expect chef_facing(tab) == "left"
  expect chef_pose(tab) == starting_pose
}

test "an ear stays open until both of its keys are let go" {
  tab = start_flying()
  wait(1s)
  tab.key_down("left")
  hold(tab, ["a"], 100ms)
  expect open_ears_after_a_frame(tab) == [:left]
  tab.key_up("left")
  expect open_ears_after_a_frame(tab) == []
}

test "landing on the cake's mat saves the cake, and leaves the sauce burning" {
  set_time_limit(120s)
  tab = start_flying()
  expect tab.count(css(".station.ruined")) == 2
  expect tab.attribute(css("[data-dish=cake] .mat-bed"), "x") == "470"
  expect tab.attribute(css("[data-dish=cake] .mat-bed"), "width") == "160"
  fly(tab, to_the_cake)
  expect tab.attribute(css(".station.ruined"), "data-dish") == "sauce"
}

test "README.md's first hop saves the cake, even if a key is a little early or late" {
  set_time_limit(120s)
  (early, late) = (-80ms, 80ms)
  (rise, tip, push) = each(
    (0s, 0s, 0s),
    (early, 0s, 0s),
    (late, 0s, 0s),
    (0s, early, 0s),
    (0s, late, 0s),
    (0s, 0s, early),
    (0s, 0s, late),
  )
  tab = start_flying()
  wait(6s)
  expect psi_shown(tab) == 100
  tab.key_down("left")
  hold(tab, ["right"], 1s + rise)
  wait(1s + tip)
  hold(tab, ["right"], 500ms + push)
  tab.key_up("left")
  wait(3s)
  expect saved_shown(tab) == "1 of 2" and dishes_with(tab, ".station.ruined") == [:sauce]
}

test "the guests are delighted when he arrives calm with every dish saved" {
  set_time_limit(120s)
  tab = start_flying()
  expect tab.count(css(".dining-room.waiting")) == 1
  fly(tab, routes.route(:bistro))
  expect tab.count(css(".dining-room.delighted")) == 1

  // The camera has followed him up, and shows from 310 to the roof's ridge at 1190.
  wait(3s)
  expect tab.attribute(css(".stage > svg"), "viewBox") == "-50 -1190.0 900 880.0"
}

test "no amount of clicking about breaks the page" {
  set_time_limit(120s)
  tab = start_flying()
  tab.set_frame_rate(10)
  tab.run_random_steps(60)
}
