// Finds a line round everything solid. The planner draws it, and directions.stet has it flown.
import ./geometry { Point, Rect }
import ./kitchen { Kitchen }

// A line keeps this far from anything solid, and turns a little farther out.
const clearance = 50
const turning_room = 75

// In a nook between blocks, there may be no way out that keeps so far off. He always has more room
// than this himself.
const tight_clearance = 20

// The autopilot turns a little short of each point, so a line stays this far above a floor.
pub const headroom = 100

fn grown(rect: Rect, margin: Int) -> Rect {
  Rect {
    left: rect.left - margin,
    right: rect.right + margin,
    bottom: rect.bottom - margin,
    top: rect.top + margin,
  }
}

// The widest margin round a rectangle that leaves this point outside it.
fn room_between(rect: Rect, point: Point) -> Int {
  across = max(rect.left - point.x, point.x - rect.right)
  up_or_down = max(rect.bottom - point.y, point.y - rect.top)
  max(across, up_or_down) - 1
}

// A line that begins or ends close to a block may stay that close to it, but no closer.
fn is_clear(layout: Kitchen, from: Point, to: Point, gap: Int) -> Bool {
  claim if result { misses_solids(layout, from, to) }

  not layout.blocks.any(it => it.material.stops_chef and comes_too_close(it.rect, from, to, gap))
}

fn comes_too_close(rect: Rect, from: Point, to: Point, gap: Int) -> Bool {
  claim if rect.is_in_the_way(from, to) { result }

  margin = min(gap, min(room_between(rect, from), room_between(rect, to)))
  margin < 0 or grown(rect, margin).is_crossed(from, to)
}

spec fn misses_solids(layout: Kitchen, from: Point, to: Point) -> Bool {
  every block in layout.blocks {
    block.material == :laundry or not block.rect.is_in_the_way(from, to)
  }
}

fn turning_points(layout: Kitchen) -> List<Point> {
  solids = layout.blocks.filter(it => it.material.stops_chef)
  var points = List<Point>()
  for block in solids {
    for x in [block.rect.left - turning_room, block.rect.right + turning_room] {
      for y in [block.rect.bottom - turning_room, block.rect.top + headroom] {
        if 0 < x < kitchen.width and 0 < y < layout.height { points.push(Point { x, y }) }
      }
    }
  }

  points.filter(point => solids.all(it => room_between(it.rect, point) >= clearance))
}

// `corners` are the points that it has passed on the way to `end`.
data Trail { corners: List<Point> = [], end: Point, length: F64 = 0.0 }

spec fn leads_from(layout: Kitchen, start: Point, line: [Point]) -> Bool {
  line.first() == start and every i in 1..line.size { misses_solids(layout, line[i - 1], line[i]) }
}

// The shortest line round the corners, with both of its ends. No kitchen has a part that's walled
// off.
pub fn path(layout: Kitchen, start: Point, goal: Point) -> List<Point> {
  claim leads_from(layout, start, result) and result.last() == goal

  search(layout, start, goal, clearance)
    else search(layout, start, goal, tight_clearance)
    else panic("there's no way from {start.x} {start.y} to {goal.x} {goal.y}")
}

// The shortest line that keeps `gap` away from anything solid, if there is one.
fn search(layout: Kitchen, start: Point, goal: Point, gap: Int) -> List<Point>? {
  claim if result is some(line) { leads_from(layout, start, line) and line.last() == goal }

  var unreached = turning_points(layout) + [start, goal]
  var trails: List<Trail> = [Trail { end: start }]
  loop {
    invariant every it in trails { leads_from(layout, start, it.corners + [it.end]) }

    trails.sort_by(it => -it.length.to_int_clamped())
    trail = try trails.pop()
    corners = trail.corners + [trail.end]
    if trail.end == goal { return corners }
    if not unreached.has(trail.end) { continue }
    unreached.retain(it => it != trail.end)
    for next in unreached.filter(it => is_clear(layout, trail.end, it, gap)) {
      trails.push(Trail { corners, end: next, length: trail.length + trail.end.distance_to(next) })
    }
  }
}
