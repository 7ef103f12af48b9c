import test_tabs { BrowserTab, css, open_tab, wait }
import ./helpers {
  Silence, chef_pose, dishes_with, enter, fly, hold, open_ears, psi_shown, start_flying,
  start_planning, ticket_names, time_shown, to_the_cake,
}
import ./kitchen { Dish }
import ./levels { Level }
import ./routes
import ./sound { Speaker }

with test_tabs, Speaker = Silence {}

// Each leg's part of the line.
fn plan_line(tab: BrowserTab) -> List<Text> {
  List.filled_by(tab.count(css(".plan-line")), i => {
    tab.attribute(css(".plan-line:nth-child({i + 1})"), "points") else ""
  })
}

test "nothing happens until he takes off" {
  tab = start_planning()
  wait(2s)
  tab.click("Take off")
  expect psi_shown(tab) == 0 and time_shown(tab) == "0:00.0"
}

test "moving a ticket changes the line and the numbers on both maps" {
  set_time_limit(120s)
  tab = start_planning()
  expect ticket_names(tab) == ["Fallen cake", "Burning sauce"]
  expect tab.texts(css(".ticket .rate")) == ["+18 psi/s", "+30 psi/s"]
  expect plan_line(tab)
    == ["140,-36 355,-170 550,-94", "550,-94 405,-460 130,-384", "130,-384 305,-780 590,-704"]
  tab.focus(css("li:first-child button"))
  for key in ["space", "down", "space"] { tab.press(key) }
  expect ticket_names(tab) == ["Burning sauce", "Fallen cake"]
  expect plan_line(tab) == [
    "140,-36 405,-263 405,-460 130,-384",
    "130,-384 405,-460 550,-94",
    "550,-94 305,-575 305,-780 590,-704",
  ]
  expect tab.texts(css(".pin[data-dish=cake]")) == ["2"]
  tab.click("Take off")
  expect tab.texts(css(".minimap .pin[data-dish=sauce]")) == ["1"]
}

test "pointing at a ticket lights only the places that its dish can be seen from" {
  tab = start_planning()
  expect tab.count(css(".refueling")) == 2
  tab.hover(css(".name", text: "Burning sauce"))
  expect tab.attribute(css(".refueling"), "data-dish") == "sauce"
}

test "the keyboard can pick out a dish's light too" {
  set_time_limit(120s)
  tab = start_planning()
  tab.press("shift+tab")
  expect tab.is_focused("Move Burning sauce")
  expect tab.count(css(".refueling")) == 1
  expect tab.attribute(css(".refueling"), "data-dish") == "sauce"
}

test "every ticket shows its own dish's light, to a pointer or the keyboard, until it's left" {
  set_time_limit(120s)
  level = Level.all[each(0..5)]
  dishes = level.kitchen().mistakes.map(it => it.dish)
  every_light = Dish.all.filter(it => dishes.has(it))
  tab = open_tab("/")
  tab.set_frame_rate(10)
  enter(tab, level)
  for dish in dishes {
    tab.hover(css(".name", text: dish.ruined_name))
    expect dishes_with(tab, ".refueling") == [dish]
  }

  tab.hover("Take off")
  expect dishes_with(tab, ".refueling") == every_light
  for dish in reverse dishes {
    tab.press("shift+tab")
    expect dishes_with(tab, ".refueling") == [dish]
  }

  // The light stays with a ticket that's being moved.
  for key in ["space", "down", "space"] {
    tab.press(key)
    expect dishes_with(tab, ".refueling") == [dishes[0]]
  }

  tab.focus("Take off")
  expect dishes_with(tab, ".refueling") == every_light

  // A drag moves the focus too, and that mustn't leave one dish lit when the pointer has gone.
  tab.drag("Move {dishes[0].ruined_name}", "Move {dishes[1].ruined_name}")
  tab.hover("Take off")
  expect dishes_with(tab, ".refueling") == every_light
}

test "a pause holds him in mid-air, and shows what's left to do" {
  set_time_limit(120s)
  tab = start_flying()
  fly(tab, to_the_cake)
  hold(tab, ["left", "right"], 600ms)
  (pose, time) = (chef_pose(tab), time_shown(tab))
  tab.press("p")
  tab.press("r")
  wait(2s)
  expect chef_pose(tab) == pose
  expect ticket_names(tab) == ["Perfect cake", "Burning sauce"]
  chef = "{pose.x.round()},{-pose.y.round()}"
  expect plan_line(tab) == ["{chef} 405,-460 130,-384", "130,-384 305,-780 590,-704"]
  expect tab.texts(css(".pin")) == ["✓", "2"] and tab.count(css(".refueling")) == 1
  tab.click("Resume")
  expect time_shown(tab) == time
  wait(200ms)
  expect chef_pose(tab) != pose
}

test "leaving the tab pauses the game, and shuts his ears" {
  tab = start_flying()
  wait(1s)
  tab.key_down("left")
  tab.hide()
  tab.show()
  tab.click("Resume")
  wait(200ms)
  expect open_ears(tab) == []
}

test "a retry before the first tick can be resumed or started over, and then costs no star" {
  set_time_limit(120s)
  tab = start_flying()
  tab.press("r")
  tab.press("p")
  expect tab.texts(css(".planner > .row:not(.stepper) button"))
    == ["Resume", "Start over", "Kitchens"]
  tab.click("Start over")
  tab.click("Take off")
  fly(tab, routes.route(:bistro))
  expect tab.count(css(".awards .won")) == 3
}

test "a dish's light isn't picked out any more once the planner has been left" {
  (leave, come_back) = each(("Take off", "p"), ("Show me", "escape"))
  tab = start_planning()
  tab.focus(leave)
  tab.hover(css(".name", text: "Burning sauce"))
  expect dishes_with(tab, ".refueling") == [:sauce]
  tab.press("enter")
  tab.hover("Left ear")
  tab.press(come_back)
  expect dishes_with(tab, ".refueling") == [:cake, :sauce]
}
