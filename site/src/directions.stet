// The places where the autopilot may land, and its steps from one to another.
import ./geometry { Point }
import ./kitchen { Kitchen }
import ./levels { Level }
import ./pilot { Step }
import ./routes
import ./wayfinder { headroom }

// Where the kitchen's demonstration lands, in order.
fn demonstrated_landings(level: Level) -> List<Point> {
  routes.route(level).filter_map(step => if step is :land(x, y) { Point { x, y } } else { none })
}

// A demonstration may aim a little to one side of a dish. The autopilot's own aim is no better than
// this, so two spots that are closer on one floor aren't worth trying separately.
const least_gap_between_perches = 50

// The start, each dish, and wherever else the demonstration lands, to refuel or to serve dinner.
pub fn perches(level: Level) -> List<Point> {
  layout = level.kitchen()
  var spots: List<Point> = [layout.start] + layout.mistakes.map(it => it.place)
  for landing in demonstrated_landings(level) {
    is_known =
      spots.any(it => it.y == landing.y and (it.x - landing.x).abs() < least_gap_between_perches)
    if not is_known { spots.push(landing) }
  }

  spots
}

pub fn dining_room_perch(level: Level) -> Point {
  room = level.kitchen().dining_room
  perches(level).first_where(it => room.has(it)) else panic("every demonstration serves dinner")
}

// The autopilot's steps from standing at `from` to standing at `to`.
pub fn between(layout: Kitchen, from: Point, to: Point) -> List<Step> {
  start = Point { ..from, y: from.y + headroom }
  line = wayfinder.path(layout, start, Point { ..to, y: to.y + headroom })
  var steps: List<Step> = [:pass(start.x, start.y)]
  for i in 1..line.size { steps += along(line[i - 1], line[i]) }
  steps + [Step.land(to.x, to.y)]
}

// The autopilot goes sideways faster than it climbs, so it would cut the corner of a long slope. It
// climbs about this far in a second, and a point that often keeps it near the line.
const most_height_per_step = 250

fn along(from: Point, to: Point) -> List<Step> {
  parts = (to.y - from.y).abs() / most_height_per_step + 1
  List.filled_by(parts, i => {
    Step.pass(
      from.x + (to.x - from.x) * (i + 1) / parts,
      from.y + (to.y - from.y) * (i + 1) / parts,
    )
  })
}
