// Flights that end on the near edge of the Bistro's dining room, whose floor begins at 380.
import test_tabs { BrowserTab, css, wait }
import ./helpers {
  Pose, Silence, advice_shown, card_title, chef_pose, fly, kitchen_stars, psi_shown, start_flying,
  time_shown, to_the_cake, to_the_sauce,
}
import ./pilot { Step }
import ./sound { Speaker }

with test_tabs, Speaker = Silence {}

// Flies these steps, and makes sure that they end on that floor at this spot and pressure.
fn land_on_the_edge(steps: List<Step>, x: F64, psi: Int) -> BrowserTab {
  tab = start_flying()
  fly(tab, steps)
  expect chef_pose(tab) == Pose { x, y: 716.0, lean: 0.0 } and psi_shown(tab) == psi
  tab
}

test "a calm landing on the edge serves dinner, stops the clock and is remembered" {
  set_time_limit(120s)
  tab = land_on_the_edge(to_the_sauce + [:cool_to(60), :pass(270, 790), :land(390, 680)], 379.0, 12)
  expect card_title(tab) == "Dinner is served!"
  time = time_shown(tab)
  wait(1s)
  expect time_shown(tab) == time
  tab.reload()
  expect kitchen_stars(tab)[0] == "★★★"
}

test "reaching the edge with an empty boiler serves dinner" {
  set_time_limit(120s)
  tab = land_on_the_edge(to_the_sauce + [:cool_to(45), :pass(270, 790), :land(365, 680)], 357.0, 0)
  expect card_title(tab) == "Dinner is served!"
}

test "an angry landing on the edge boils him over, and a retry goes back to the sauce" {
  set_time_limit(120s)
  tab = land_on_the_edge(to_the_sauce + [:pass(270, 790), :land(390, 680)], 376.0, 54)
  expect card_title(tab) == "The chef boils over!"
  tab.click("Retry last landing")
  expect chef_pose(tab) == Pose { x: 151.0, y: 396.0, lean: 0.0 } and psi_shown(tab) == 100
}

test "on the edge with a dish still ruined, he's told that the guests are waiting" {
  set_time_limit(120s)
  past_the_sauce: List<Step> = [:pass(450, 470), :pass(270, 600), :pass(270, 790), :land(395, 680)]
  tab = land_on_the_edge(to_the_cake + past_the_sauce, 372.0, 68)
  expect advice_shown(tab) == "The guests are still waiting for 1 dish."
  time = time_shown(tab)
  wait(1s)
  expect tab.count(css(".outcome")) == 0 and time_shown(tab) != time
}
