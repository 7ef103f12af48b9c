// Works out a route by which the autopilot saves the dishes in a given order, by flying copies of
// the shift from one place to another.
import ./boiler
import ./directions
import ./flight { Facing }
import ./geometry { Point }
import ./kitchen { Floor, Mistake }
import ./levels { Level }
import ./pilot { Pilot, Step }
import ./refueling
import ./shift { Shift }
import ./trip

// He has flown `route`, and is standing at or near `perch`.
data Stop { perch: Point, shift: Shift, route: List<Step> = [] }

// He has to be standing. If it can't finish a leg, the route ends where that leg begins.
pub fn find_route(level: Level, start: Shift, order: [Mistake]) -> List<Step> {
  perches = directions.perches(level)
  var stop = Stop { perch: start.body.feet(), shift: start }
  for goal in order {
    stop = stop.after_saving(goal, perches) else return stop.route
  }

  stop.after_serving(directions.dining_room_perch(level))?.route else stop.route
}

// It goes by the perches that it knows, and tries the leg's other marks before it gives up.
fn Stop.after_saving(self, goal: Mistake, perches: [Point]) -> Stop? {
  stretches = refueling.stretches(@shift.unfixed, @shift.kitchen.blocks)
  known = perches.filter(perch => perch == goal.place or stretches.any(it => it.has(perch)))
  @best_way_to(goal, known) else @best_way_to(goal, known + stretches.map(middle))
}

fn middle(stretch: Floor) -> Point {
  Point { x: (stretch.left + stretch.right) / 2, y: stretch.y }
}

// Of the ways that save this dish and no other, the one that leaves him the most steam.
fn Stop.best_way_to(self, goal: Mistake, take to_visit: List<Point>) -> Stop? {
  others = @shift.unfixed.filter(it => it != goal)
  var best: Stop? = none
  var refueled: List<Stop> = [@refueled()]
  while refueled.pop() is some(here) {
    for perch in copy to_visit {
      there = here.after_hop(perch) else continue
      if there.shift.unfixed == others {
        if there.shift.pressure > (best?.shift.pressure else -1) { best = there }
      } else if there.shift.unfixed == @shift.unfixed and there.shift.could_refuel() {
        refueled.push(there.refueled())
        to_visit.retain(it => it != perch)
      }
    }
  }

  best
}

// Turns to whatever there is to see, and glares until he's full.
fn Stop.refueled(self) -> Stop {
  if not @shift.could_refuel() { return self }
  behind: Facing = if @shift.body.facing == :left { :right } else { :left }
  glare = Step.glare(if @shift.anger() > 0 { @shift.body.facing } else { behind })
  var shift = copy @shift, pilot = Pilot([glare])
  while shift.pressure < boiler.full { _ = shift.tick(pilot.choose_ears(shift)) }
  Stop { perch: @perch, shift, route: @route + [glare] }
}

fn Stop.after_hop(self, perch: Point, first: List<Step> = []) -> Stop? {
  steps = first + directions.between(@shift.kitchen, @perch, perch)
  var shift = copy @shift
  if trip.follow(edit shift, steps) != :arrived { return none }
  Stop { perch, shift, route: @route + steps }
}

// If he would boil over, he first lets off what he won't need.
fn Stop.after_serving(self, dining_room: Point) -> Stop? {
  var there = try @after_hop(dining_room)
  if there.shift.stance == :boiled_over {
    needed = boiler.psi(@shift.pressure) - boiler.psi(there.shift.pressure)
    there = try @after_hop(dining_room, first: [:cool_to(needed + psi_to_spare)])
  }

  if there.shift.stance == :served { there } else { none }
}

const psi_to_spare = 12
