import test_tabs { BrowserTab, css, open_tab, wait }
import ./helpers {
  Silence, chef_pose, dishes_with, enter, fly, hold, leg_name, move_to_top, start_flying,
  start_planning, to_the_cake,
}
import ./kitchen { Dish }
import ./routes
import ./sound { Speaker }

with test_tabs, Speaker = Silence {}

fn expect_ruined(tab: BrowserTab, dishes: [Dish]) {
  for selector in [".station.ruined", ".refueling", ".pin:not(.done)"] {
    expect dishes_with(tab, selector) == dishes
  }
}

test "each leg shows the tower as it will be then, and moving a ticket redraws it" {
  set_time_limit(120s)
  tab = start_planning()

  // The pointer was left where Play had been, which is over a ticket.
  tab.hover("Take off")
  expect leg_name(tab) == "The whole plan: 3 legs"
  expect_ruined(tab, [:cake, :sauce])
  tab.click("Next leg")
  expect leg_name(tab) == "Leg 1 of 3: to the fallen cake"
  expect_ruined(tab, [:cake, :sauce])
  tab.click("Next leg")
  expect leg_name(tab) == "Leg 2 of 3: to the burning sauce"
  expect_ruined(tab, [:sauce])
  tab.click("Next leg")
  expect leg_name(tab) == "Leg 3 of 3: to the dining room"
  expect_ruined(tab, [])
  tab.click("Previous leg")
  move_to_top(tab, :sauce)
  expect leg_name(tab) == "Leg 2 of 3: to the fallen cake"

  // A ticket that has the focus dims the other dishes.
  tab.focus("Take off")
  expect_ruined(tab, [:cake])
  tab.click("Whole plan")
  expect_ruined(tab, [:cake, :sauce])
}

fn marks(tab: BrowserTab) -> List<Text> {
  count = tab.count(css(".stretch"))
  List
    .filled_by(
      count,
      i => tab.attribute(css(".stretch:nth-child({i + 1}) :last-child"), "d") else "",
    )
    .sorted()
}

test "each leg marks where he could refuel, and the whole plan has its first leg's marks" {
  set_time_limit(120s)
  for_cake: List<Text> = ["M 24 0 H 259", "M 407 -70 H 469", "M 631 -70 H 776"]
  for_sauce: List<Text> = ["M 211 -360 H 353", "M 24 -360 H 49"]
  tab = start_planning()
  expect marks(tab) == (for_cake + for_sauce).sorted()
  tab.click("Next leg")
  expect marks(tab) == (for_cake + for_sauce).sorted()
  tab.click("Next leg")
  expect marks(tab) == for_sauce and not tab.is_visible("There's nowhere to refuel.")
  tab.click("Next leg")
  expect marks(tab) == [] and tab.is_visible("There's nowhere to refuel.")
  tab.click("Previous leg")
  move_to_top(tab, :sauce)
  expect marks(tab) == for_cake
}

test "a leg's part of the line stands out, and goes over the top of the pâtisserie's glass" {
  tab = open_tab("/")
  enter(tab, :patisserie)
  expect tab.count(css(".plan-line")) == 4 and tab.count(css(".leg-line")) == 0
  tab.click("Next leg")
  expect tab.attribute(css(".leg-line"), "points")
    == "140,-36 225,-383 225,-580 285,-1280 451,-1280 460,-984"
  for _ in 0..3 { tab.click("Next leg") }
  expect tab.attribute(css(".leg-line"), "points")
    == tab.attribute(css(".plan-line:nth-child(4)"), "points")
}

test "the keyboard steps to either end, and stays there" {
  tab = start_planning()
  tab.focus("Next leg")
  for _ in 0..5 { tab.press("enter") }
  expect leg_name(tab) == "Leg 3 of 3: to the dining room" and tab.is_focused("Next leg")
  tab.press("shift+tab")
  for _ in 0..5 { tab.press("space") }
  expect leg_name(tab) == "The whole plan: 3 legs" and tab.is_focused("Previous leg")
}

test "a dish of an earlier leg gives no light, even when its ticket is pointed at" {
  tab = start_planning()
  for _ in 0..2 { tab.click("Next leg") }
  tab.hover(css(".name", text: "Fallen cake"))
  expect dishes_with(tab, ".refueling") == []
  tab.hover(css(".name", text: "Burning sauce"))
  expect dishes_with(tab, ".refueling") == [:sauce]
}

test "a leg isn't shown outside the planner, which opens with the whole plan" {
  (leave, come_back) = each(("Take off", "Pause"), ("Show me", "Stop"), ("Kitchens", "Play"))
  tab = start_planning()
  for _ in 0..3 { tab.click("Next leg") }
  tab.click(leave)
  expect dishes_with(tab, ".station.ruined") == [:cake, :sauce]
    and dishes_with(tab, ".pin.done") == []
  tab.click(come_back)
  expect leg_name(tab) == "The whole plan: 3 legs"
}

test "a dish that was saved out of turn has no leg, and the others keep their numbers" {
  set_time_limit(120s)
  tab = open_tab("/")
  tab.store(:local, "chef-plan-bistro", `["sauce","cake"]`)
  for name in ["Play", "Take off"] { tab.click(name) }
  fly(tab, to_the_cake)
  for name in ["Pause", "Next leg"] { tab.click(name) }
  expect leg_name(tab) == "Leg 1 of 3: to the burning sauce"
  expect_ruined(tab, [:sauce])
  tab.click("Next leg")
  expect leg_name(tab) == "Leg 3 of 3: to the dining room"
  tab.click("Start over")
  expect leg_name(tab) == "The whole plan: 3 legs"
}

test "once dinner is served, there's nothing left to plan" {
  set_time_limit(120s)
  tab = start_flying()
  fly(tab, routes.route(:bistro))
  tab.press("p")
  expect tab.is_visible("Resume") and not tab.is_visible("Next leg") and leg_name(tab) == ""
  expect tab.count(css(".plan-line")) == 0 and not tab.is_visible("Test my plan")
}

test "a pause beside the hotel's sauce shows the line to the dining room" {
  set_time_limit(120s)
  tab = open_tab("/")
  tab.set_frame_rate(10)
  enter(tab, :hotel)
  tab.click("Show me")
  wait(67500ms)
  hold(tab, ["right"], 1100ms)
  tab.press("p")
  pose = chef_pose(tab)
  expect (pose.x.round(), pose.y.round()) == (443.0, 1851.0)
  expect leg_name(tab) == "The whole plan: 1 leg"
  expect tab.attribute(css(".plan-line"), "points")
    == "443,-1851 490,-2000 305,-2255 305,-2460 590,-2384"
  expect not tab.has_text(css("body"), "Something went wrong")
  tab.click("Resume")
  expect chef_pose(tab) == pose
}
