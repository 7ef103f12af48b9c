// Finds a way round everything solid, for the plan's line, and for the autopilot to follow.
import ./boiler
import ./flight
import ./geometry { Point, Rect }
import ./kitchen { Kitchen }
import ./levels { Level }
import ./pilot { Pilot, Step }
import ./routes
import ./shift { Shift }

// A way keeps this far from anything solid, and turns a little farther out.
const clearance = 50
const turning_room = 75

// In a nook between blocks, there may be no way out that keeps so far off. He always has more room
// than this himself.
const tight_clearance = 20

// The autopilot turns a little short of each point, so a way stays this far above a floor.
const headroom = 100

fn grown(rect: Rect, margin: Int) -> Rect {
  Rect {
    left: rect.left - margin,
    right: rect.right + margin,
    bottom: rect.bottom - margin,
    top: rect.top + margin,
  }
}

// The widest margin round a rectangle that leaves this point outside it.
fn room_between(rect: Rect, point: Point) -> Int {
  across = max(rect.left - point.x, point.x - rect.right)
  up_or_down = max(rect.bottom - point.y, point.y - rect.top)
  max(across, up_or_down) - 1
}

// A line that begins or ends close to a block may stay that close to it, but no closer.
fn is_clear(layout: Kitchen, from: Point, to: Point, gap: Int) -> Bool {
  claim if result { misses_solids(layout, from, to) }

  not layout.blocks.any(it => it.material.stops_chef and comes_too_close(it.rect, from, to, gap))
}

fn comes_too_close(rect: Rect, from: Point, to: Point, gap: Int) -> Bool {
  claim if rect.is_in_the_way(from, to) { result }

  margin = min(gap, min(room_between(rect, from), room_between(rect, to)))
  margin < 0 or grown(rect, margin).is_crossed(from, to)
}

spec fn misses_solids(layout: Kitchen, from: Point, to: Point) -> Bool {
  every block in layout.blocks {
    block.material == :laundry or not block.rect.is_in_the_way(from, to)
  }
}

fn turning_points(layout: Kitchen) -> List<Point> {
  solids = layout.blocks.filter(it => it.material.stops_chef)
  var points = List<Point>()
  for block in solids {
    for x in [block.rect.left - turning_room, block.rect.right + turning_room] {
      for y in [block.rect.bottom - turning_room, block.rect.top + headroom] {
        if 0 < x < kitchen.width and 0 < y < layout.height { points.push(Point { x, y }) }
      }
    }
  }

  points.filter(point => solids.all(it => room_between(it.rect, point) >= clearance))
}

// `corners` are the points that it has passed on the way to `end`.
data Trail { corners: List<Point> = [], end: Point, length: F64 = 0.0 }

spec fn leads_from(layout: Kitchen, start: Point, line: [Point]) -> Bool {
  line.first() == start and every i in 1..line.size { misses_solids(layout, line[i - 1], line[i]) }
}

// The shortest line round the corners, with both of its ends. No kitchen has a part that's walled
// off.
pub fn path(layout: Kitchen, start: Point, goal: Point) -> List<Point> {
  claim leads_from(layout, start, result) and result.last() == goal

  search(layout, start, goal, clearance)
    else search(layout, start, goal, tight_clearance)
    else panic("there's no way from {start.x} {start.y} to {goal.x} {goal.y}")
}

// The shortest line that keeps `gap` away from anything solid, if there is one.
fn search(layout: Kitchen, start: Point, goal: Point, gap: Int) -> List<Point>? {
  claim if result is some(line) { leads_from(layout, start, line) and line.last() == goal }

  var unreached = turning_points(layout) + [start, goal]
  var trails: List<Trail> = [Trail { end: start }]
  loop {
    invariant every it in trails { leads_from(layout, start, it.corners + [it.end]) }

    trails.sort_by(it => -it.length.to_int_clamped())
    trail = try trails.pop()
    corners = trail.corners + [trail.end]
    if trail.end == goal { return corners }
    if not unreached.has(trail.end) { continue }
    unreached.retain(it => it != trail.end)
    for next in unreached.filter(it => is_clear(layout, trail.end, it, gap)) {
      trails.push(Trail { corners, end: next, length: trail.length + trail.end.distance_to(next) })
    }
  }
}

// The autopilot goes sideways faster than it climbs, so extra points keep it on a long line.
fn along(from: Point, to: Point) -> List<Step> {
  parts = (to.y - from.y).abs() / 250 + 1
  List.filled_by(parts, i => {
    Step.pass(
      from.x + (to.x - from.x) * (i + 1) / parts,
      from.y + (to.y - from.y) * (i + 1) / parts,
    )
  })
}

// The autopilot's steps from standing at `from` to standing at `to`.
pub fn way(layout: Kitchen, from: Point, to: Point) -> List<Step> {
  start = Point { ..from, y: from.y + headroom }
  line = path(layout, start, Point { ..to, y: to.y + headroom })
  var steps: List<Step> = [:pass(start.x, start.y)]
  for i in 1..line.size { steps += along(line[i - 1], line[i]) }
  steps + [Step.land(to.x, to.y)]
}

// The places where the autopilot lands: the start, each dish, and wherever the demonstration stops
// to refuel. The dining room comes last.
pub fn perches(level: Level) -> List<Point> {
  layout = level.kitchen()
  var spots: List<Point> = [layout.start] + layout.mistakes.map(it => it.place)
  for step in routes.route(level) {
    if step is :land(x, y) and not spots.any(it => it.y == y and (it.x - x).abs() < 50) {
      spots.push(Point { x, y })
    }
  }

  spots
}

pub type Trip = arrived | ran_dry | went_astray

// Flies until the steps are done, the shift is over, or he's on the ground with no steam.
pub fn follow(edit shift: Shift, steps: List<Step>) -> Trip {
  var pilot = Pilot(steps), has_run_dry = false
  for _ in 0..30 * flight.ticks_per_second {
    if shift.stance is :crashed(_) { break }
    ears = pilot.choose_ears(shift)
    if pilot.is_finished() or shift.stance is :served | :boiled_over { return :arrived }
    if shift.pressure < 2 * boiler.ear_flow { has_run_dry = true }
    if shift.stance == :standing and shift.pressure == 0 { break }
    _ = shift.tick(ears)
  }

  if has_run_dry { :ran_dry } else { :went_astray }
}
