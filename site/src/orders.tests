// Flies every order of repairs in every kitchen, under the real rules. Between repairs, the
// autopilot may refuel at any perches that it can reach. A better pilot might win more orders.
// This gives README.md's counts, and scout.stet is checked against it, so keep the two apart.
import ./boiler { Ears, Pressure }
import ./directions
import ./flight { Body, Facing }
import ./geometry { Point }
import ./kitchen { Dish }
import ./levels { Level }
import ./pilot { Pilot, Step }
import ./routes
import ./shift { Shift }
import ./trip { follow }

pub type Order = List<Dish>

fn ruined(shift: Shift) -> Order { shift.unfixed.map(it => it.dish) }

// A shift in which he's standing at one of the perches.
data Stop { perch: Int, shift: Shift }

// All that the rest of a flight depends on, so that no search is made twice.
data Situation { perch: Int, feet: Point, facing: Facing, pressure: Pressure, ruined: Order }

fn Stop.situation(self) -> Situation {
  Situation {
    perch: @perch,
    feet: @shift.body.feet(),
    facing: @shift.body.facing,
    pressure: @shift.pressure,
    ruined: ruined(@shift),
  }
}

// Turns to whatever there is to see, and glares until he's full.
fn Stop.refueled(self) -> Stop {
  var shift = copy @shift
  if shift.could_refuel() {
    turn = Ears { left: shift.body.facing == :left, right: shift.body.facing == :right }
    if shift.anger() == 0 { _ = shift.tick(turn) }
    while shift.pressure < boiler.full { _ = shift.tick(Ears {}) }
  }

  Stop { ..self, shift }
}

// Whether a dish that's still ruined can be saved from this spot, or seen from it.
fn is_worth_a_visit(shift: Shift, spot: Point) -> Bool {
  shift.unfixed.any(it => it.mat().has(spot)) or Facing.all.any(facing => {
    Body.standing_at(spot, facing).gaze().anger(shift.unfixed, shift.kitchen.blocks) > 0
  })
}

type Search {
  perches: List<Point>,
  dining_room: Int,
  ways: List<List<List<Step>>>,
  known_hops: Map<(Situation, Int), Stop?> = Map(),
  known_wins: Map<Situation, List<Order>> = Map(),
}

pub fn winning_orders(level: Level) -> List<Order> {
  perches = directions.perches(level)
  ways = perches.map(from => perches.map(to => directions.between(level.kitchen(), from, to)))
  dining_room =
    perches.find_where(it => it.y == level.kitchen().dining_room.y) else panic("no perch")
  var search = Search { perches, dining_room, ways }
  search.wins_from(Stop { perch: 0, shift: Shift(level.kitchen()) })
}

// The orders in which he can save the dishes that are left, and then serve dinner.
fn Search.wins_from(edit self, stop: Stop) -> List<Order> {
  if stop.shift.unfixed.is_empty() {
    return if @can_serve(stop) { [[]] } else { [] }
  }

  if @known_wins.get(stop.situation()) is some(known) { return known }

  var wins = List<Order>()
  for dish, next in @next_repairs(stop) {
    for rest in @wins_from(next) { wins.push([dish] + rest) }
  }

  @known_wins[stop.situation()] = wins
  wins
}

// Each dish that he can save next, by the way that leaves him the most steam.
fn Search.next_repairs(edit self, start: Stop) -> Map<Dish, Stop> {
  var repairs = Map<Dish, Stop>()
  var to_visit = List.filled_by(@perches.size, perch => perch)
  to_visit.retain(perch => is_worth_a_visit(start.shift, @perches[perch]))
  var refueled: List<Stop> = [start.refueled()]
  while refueled.pop() is some(here) {
    for perch in copy to_visit {
      there = @hop(here, perch) else continue
      match ruined(here.shift).filter(it => not ruined(there.shift).has(it)) {
        [] => if there.shift.could_refuel() {
          refueled.push(there.refueled())
          to_visit.retain(it => it != perch)
        }
        [dish] => if there.shift.pressure > (repairs.get(dish)?.shift.pressure else -1) {
          repairs[dish] = there
        }
        else => panic("he saved two dishes in one hop")
      }
    }
  }

  repairs
}

fn Search.hop(edit self, from: Stop, perch: Int) -> Stop? {
  key = (from.situation(), perch)
  if @known_hops.get(key) is some(known) { return known }

  var shift = copy from.shift
  ending = follow(edit shift, @ways[from.perch][perch])

  // An order mustn't count as lost just because the autopilot flew it badly.
  expect ending != :went_astray
  stop: Stop? = if ending == :arrived { Stop { perch, shift } } else { none }
  @known_hops[key] = stop
  stop
}

// If he boils over, he goes back and lets off what he didn't need, as a player would.
fn Search.can_serve(self, stop: Stop) -> Bool {
  way = @ways[stop.perch][@dining_room]
  var shift = copy stop.shift
  expect follow(edit shift, way) != :went_astray
  if shift.stance == :boiled_over {
    spare = boiler.psi(shift.pressure) - 12
    shift.retry_landing()
    _ = follow(edit shift, [Step.cool_to(boiler.psi(shift.pressure) - spare)] + way)
    expect shift.stance == :served
  }

  shift.stance == :served
}

fn order_of_demonstration(level: Level) -> Order {
  var shift = Shift(level.kitchen()), pilot = Pilot(routes.route(level)), order = Order()
  while shift.is_running() {
    if shift.tick(pilot.choose_ears(shift)) is :repaired(mistake) { order.push(mistake.dish) }
  }

  order
}

test "the first kitchen forgives either order" {
  expect winning_orders(:bistro) == [[:cake, :sauce], [:sauce, :cake]]
}

test "the brasserie's nearest dish has to wait until the toast is saved" {
  wins = winning_orders(:brasserie)
  expect not wins.is_empty()
  for order in wins {
    expect order.first_where(dish => dish is :toast | :soup) == :toast
  }
}

test "the pâtisserie's sauce has to be left for the way back up" {
  expect winning_orders(:patisserie) == [[:cake, :souffle, :sauce], [:souffle, :cake, :sauce]]
}

test "after the first kitchen, most orders run dry, and so does taking the tickets as they come" {
  set_time_limit(120s)

  // These are out of 24, 6, 720 and 5,040 orders.
  (level, count) =
    each((Level.brasserie, 6), (Level.patisserie, 2), (Level.cellar, 84), (Level.hotel, 58))
  wins = winning_orders(level)
  expect wins.size == count
  expect wins.has(order_of_demonstration(level))
  expect not wins.has(ruined(Shift(level.kitchen())))
}
