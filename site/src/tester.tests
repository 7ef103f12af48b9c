import json
import test_tabs { BrowserTab, css, open_tab, wait }
import ./helpers {
  Silence, dishes_with, enter, flight_readings, fly_and_look, leg_name, move_to_top, saved_and_time,
  start_flying, start_planning, ticket_dishes, verdict_shown,
}
import ./kitchen { Dish }
import ./routes
import ./sound { Speaker }

with test_tabs, Speaker = Silence {}

test "a test names and shows the leg where it gave up, and its verdict goes when the order changes" {
  set_time_limit(120s)
  tab = open_tab("/")
  enter(tab, :brasserie)
  tab.click("Test my plan")
  gave_up = "The autopilot gave up in leg 3 of 5, to the burning sauce. You may fly it better."
  expect verdict_shown(tab) == gave_up and leg_name(tab) == "Leg 3 of 5: to the burning sauce"
  expect tab.count(css(".station.ruined")) == 2 and not tab.is_visible("Watch my plan")

  // Neither of these changes the order.
  tab.click("Previous leg")
  move_to_top(tab, :soup)
  expect verdict_shown(tab) == gave_up

  move_to_top(tab, :toast)
  expect verdict_shown(tab) == ""
  tab.press_in("Test my plan", "enter")
  expect verdict_shown(tab) == "The autopilot served dinner." and tab.is_visible("Watch my plan")
  move_to_top(tab, :cake)
  expect not tab.is_visible("Watch my plan")
}

test "the verdict goes when the flight goes on or starts over, or the kitchen is left" {
  tab = start_planning()
  for buttons in ["Take off, Pause", "Resume, Pause", "Start over", "Kitchens, Play"] {
    tab.click("Test my plan")
    expect verdict_shown(tab).ends_with("served dinner.")
    for name in buttons.split_text(", ") {
      tab.click(name)
      wait(100ms)
    }

    expect verdict_shown(tab) == "" and tab.is_visible("Test my plan")
  }
}

fn look_over_the_plan(tab: BrowserTab) {
  before = flight_readings(tab)
  tab.press("p")
  tab.click("Next leg")
  expect leg_name(tab) == "Leg 2 of 3: to the burning sauce"
  tab.click("Test my plan")
  expect verdict_shown(tab)
    == "Starting from where Retry would put him, the autopilot served dinner."
  expect not tab.is_visible("Watch my plan")
  tab.click("Next leg")
  expect leg_name(tab) == "Leg 3 of 3: to the dining room"
  expect tab.stored(:local, "chef-records") is none
  tab.click("Resume")
  expect flight_readings(tab) == before
    and tab.attribute(css(".station.ruined"), "data-dish") == "sauce"
}

// The keys are played blind, so the flight is only won if the pause leaves his speed alone too.
test "a test in mid-air costs the flight nothing, and it can still earn three stars" {
  set_time_limit(120s)
  tab = start_flying()
  var has_paused = false
  fly_and_look(tab, routes.route(:bistro), :bistro, shift => {
    if not has_paused and shift.unfixed.size == 1 and shift.body.y > 250.0 {
      look_over_the_plan(tab)
      has_paused = true

      // The game's loop takes a frame to start again.
      wait(17ms)
    }
  })

  expect has_paused and tab.texts(css(".awards .star")) == ["★", "★", "★"]
}

test "the page's own autopilot gives the hotel's verdicts" {
  set_time_limit(120s)
  tab = open_tab("/")
  enter(tab, :hotel)
  tab.click("Test my plan")
  expect verdict_shown(tab).contains("gave up in leg 7 of 8")
  tab.store(:local, "chef-plan-hotel", `["sundae","toast","roast","soup","souffle","cake","sauce"]`)
  enter(tab, :hotel)
  tab.click("Test my plan")
  expect verdict_shown(tab) == "The autopilot served dinner."
}

// Gives the dishes in the order that they were seen to be saved.
fn watch_to_the_end(tab: BrowserTab, button: Str) -> List<Dish> {
  tab.click(button)
  var order = List<Dish>()
  while not tab.is_visible("My turn") {
    wait(1s)
    for dish in dishes_with(tab, ".station:not(.ruined)") {
      if not order.has(dish) { order.push(dish) }
    }
  }

  expect tab.count(css(".dining-room.delighted")) == 1
  tab.click("My turn")
  order
}

test "a plan that has passed can be watched, which wins nothing and leaves it as it was" {
  set_time_limit(120s)
  order: List<Dish> = each([Dish.souffle, :cake, :sauce], [Dish.cake, :souffle, :sauce])
  tab = open_tab("/")
  tab.set_frame_rate(10)
  tab.store(:local, "chef-plan-patisserie", json.encode(order))
  enter(tab, :patisserie)
  tab.click("Test my plan")
  expect watch_to_the_end(tab, "Watch my plan") == order
  expect tab.count(css(".station.ruined")) == 3 and ticket_dishes(tab) == order
  expect tab.is_visible("Watch my plan") and tab.stored(:local, "chef-records") is none
  expect watch_to_the_end(tab, "Show me") == [:souffle, :cake, :sauce]
  tab.click("Take off")
  expect saved_and_time(tab) == ["0 of 3", "0:00.0"]
}
