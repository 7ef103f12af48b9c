import random
import ./directions
import ./geometry { Point }
import ./helpers { to_the_cake }
import ./kitchen { Dish, Kitchen }
import ./orders { winning_orders }
import ./plan
import ./session { Session }
import ./trip { follow }

fn plan_of(level: Level, order: [Dish]) -> List<Mistake> {
  order.flat_map(dish => level.kitchen().mistakes.filter(it => it.dish == dish))
}

fn outcome_from(shift: Shift, level: Level, order: [Dish]) -> Text {
  tickets = plan_of(level, order)
  match try_plan(level, tickets, shift) {
    :served(_) => "served"
    :gave_up(legs_flown) => plan.legs(tickets, shift)[legs_flown].name(tickets)
  }
}

fn outcome(level: Level, order: [Dish]) -> Text {
  outcome_from(Shift(level.kitchen()), level, order)
}

test outcome {
  :brasserie, [:soup, :toast, :sauce, :cake] => "Leg 3 of 5: to the burning sauce"
  :brasserie, [:toast, :soup, :sauce, :cake] => "served"
  :patisserie, [:sauce, :cake, :souffle]     => "Leg 4 of 4: to the dining room"
  :patisserie, [:souffle, :cake, :sauce]     => "served"
}

test "the hotel can be won, but its tickets' own order gives out near the top" {
  expect outcome(:hotel, [:sundae, :toast, :roast, :soup, :souffle, :cake, :sauce]) == "served"
  expect outcome(:hotel, [:roast, :sundae, :toast, :soup, :cake, :souffle, :sauce])
    == "Leg 7 of 8: to the burning sauce"
}

test "every order that the README counts as won passes, and is won in that order when it's watched" {
  set_time_limit(300s)
  level = Level.all[each(0..5)]
  for order in winning_orders(level) {
    verdict = try_plan(level, plan_of(level, order), Shift(level.kitchen()))
    :served(route) = verdict else panic("it gave up")
    var session = Session(), saved = List<Dish>()
    session.open(level)
    session.hand_to_pilot(:watching, route: route)
    while session.shift.is_running() {
      if session.tick(Ears {}) is :repaired(mistake) { saved.push(mistake.dish) }
    }

    expect session.shift.stance == :served and saved == order
  }
}

test "a route that wins in another order doesn't pass, and nor does one that boils over" {
  start = Shift(Level.bistro.kitchen())
  (cake_first, sauce_first) = (plan_of(:bistro, [:cake, :sauce]), plan_of(:bistro, [:sauce, :cake]))
  route = scout.find_route(:bistro, start, cake_first)
  expect judge(start, cake_first, route) is :served(_)
  expect judge(start, sauce_first, route) is :gave_up(_)
  expect judge(start, cake_first, route.filter(it => it is not :cool_to(_))) == :gave_up(2)
}

test "a pause is tried from the last landing, with the steam that he landed with" {
  var shift = Shift(Level.bistro.kitchen())
  _ = shift.tick(Ears {})
  _ = follow(edit shift, to_the_cake + [:cool_to(0)])
  expect shift.is_stranded() and outcome_from(shift, :bistro, [:cake, :sauce]) == "served"

  // After a hop on the last of his steam, a retry can't help him.
  shift.retry_landing()
  _ = follow(edit shift, [:cool_to(12), :pass(560, 170), :land(560, 70)])
  expect outcome_from(shift, :bistro, [:cake, :sauce]) == "Leg 2 of 3: to the burning sauce"
  expect outcome_from(shift, :bistro, [:sauce, :cake]) == "Leg 1 of 3: to the burning sauce"
}

test "either order passes in the bistro, from anywhere that he could refuel" {
  layout = Level.bistro.kitchen()
  for start in directions.standing_spots(layout) {
    shift = Shift(Kitchen { ..layout, start })
    if not shift.could_refuel() or layout.mistakes.any(it => it.mat().has(start)) { continue }
    expect outcome_from(shift, :bistro, [:cake, :sauce]) == "served"
    expect outcome_from(shift, :bistro, [:sauce, :cake]) == "served"
  }
}

test "wherever he has landed, and whatever is left, there's a verdict on one of the legs" {
  set_time_limit(300s)
  level = Level.all[each(0..5)]
  layout = level.kitchen()
  var rng = random.new(14)
  for start in directions.standing_spots(layout) {
    var tickets = copy layout.mistakes
    rng.shuffle(edit tickets)
    shift = Shift(Kitchen {
      ..layout,
      start,
      mistakes: tickets.filter(it => not it.mat().has(start) and rng.below(3) > 0),
    })

    legs = plan.legs(tickets, shift)
    expect match try_plan(level, tickets, shift) {
      :served(route) => not route.is_empty()
      :gave_up(legs_flown) => 0 <= legs_flown < legs.size
    }
  }
}

test "a watched plan that stops on the very end of the cellar's low wall keeps its time" {
  order = plan_of(:cellar, [:sundae, :cake, :soup, :toast, :roast, :sauce])
  :served(route) = try_plan(:cellar, order, Shift(Level.cellar.kitchen())) else panic("it gave up")
  var session = Session(), landings = Set<Point>()
  session.open(:cellar)
  session.hand_to_pilot(:watching, route: route)
  while session.shift.is_running() {
    _ = session.tick(Ears {})
    landings.add(session.shift.last_landing.spot)
  }

  expect landings.has(Point { x: 234, y: 90 }) and session.shift.ticks == 15428
}
