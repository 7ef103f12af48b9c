// Finds the autopilot a way between any two places to stand, so that tests can fly any order.
import ./boiler
import ./flight
import ./geometry { Point, Rect }
import ./kitchen { Block, Kitchen, Mistake }
import ./levels { Level }
import ./pilot { Pilot, Step }
import ./routes
import ./shift { Shift }

// The places where it lands: the start, each dish, and wherever the demonstration stops to refuel.
// The dining room comes last.
pub fn perches(level: Level) -> List<Point> {
  layout = level.kitchen()
  var spots: List<Point> = [layout.start] + layout.mistakes.map(it => it.place)
  for step in routes.route(level) {
    if step is :land(x, y) and not spots.any(it => it.y == y and (it.x - x).abs() < 50) {
      spots.push(Point { x, y })
    }
  }

  spots
}

// A way keeps this far from anything solid, and turns a little farther out.
const clearance = 50
const turning_room = 75

// The autopilot turns a little short of each point, so a way stays this far above a floor.
const headroom = 100

fn grown(rect: Rect, margin: Int) -> Rect {
  Rect {
    left: rect.left - margin,
    right: rect.right + margin,
    bottom: rect.bottom - margin,
    top: rect.top + margin,
  }
}

fn is_clear(layout: Kitchen, from: Point, to: Point) -> Bool {
  not layout.blocks.any(it => {
    it.material.stops_chef and grown(it.rect, clearance).is_crossed(from, to)
  })
}

fn turning_points(layout: Kitchen) -> List<Point> {
  var points = List<Point>()
  for block in layout.blocks.filter(it => it.material.stops_chef) {
    for x in [block.rect.left - turning_room, block.rect.right + turning_room] {
      for y in [block.rect.bottom - turning_room, block.rect.top + headroom] {
        if 0 < x < kitchen.width and 0 < y < layout.height { points.push(Point { x, y }) }
      }
    }
  }

  points
}

// The autopilot goes sideways faster than it climbs, so extra points keep it on a long line.
fn along(from: Point, to: Point) -> List<Step> {
  parts = (to.y - from.y).abs() / 250 + 1
  List.filled_by(parts, i => {
    Step.pass(
      from.x + (to.x - from.x) * (i + 1) / parts,
      from.y + (to.y - from.y) * (i + 1) / parts,
    )
  })
}

data Trail { end: Point, length: F64 = 0.0, steps: List<Step> }

// The shortest way round the corners, from standing at `from` to standing at `to`.
pub fn way(layout: Kitchen, from: Point, to: Point) -> List<Step> {
  start = Point { ..from, y: from.y + headroom }
  goal = Point { ..to, y: to.y + headroom }
  var unreached = turning_points(layout) + [start, goal]
  var trails: List<Trail> = [Trail { end: start, steps: [:pass(start.x, start.y)] }]
  loop {
    trails.sort_by(it => -it.length.to_int_clamped())
    trail = trails.pop() else panic("there's no way from {from.x} {from.y} to {to.x} {to.y}")
    if trail.end == goal { return trail.steps + [Step.land(to.x, to.y)] }
    if not unreached.has(trail.end) { continue }
    unreached.retain(it => it != trail.end)
    for next in unreached.filter(it => is_clear(layout, trail.end, it)) {
      trails.push(Trail {
        end: next,
        length: trail.length + F64(next.x - trail.end.x).hypot(F64(next.y - trail.end.y)),
        steps: trail.steps + along(trail.end, next),
      })
    }
  }
}

pub type Trip = arrived | ran_dry | went_astray

// Flies until the steps are done, the shift is over, or he's on the ground with no steam.
pub fn follow(edit shift: Shift, steps: List<Step>) -> Trip {
  var pilot = Pilot(steps), has_run_dry = false
  for _ in 0..30 * flight.ticks_per_second {
    if shift.stance is :crashed(_) { break }
    ears = pilot.choose_ears(shift)
    if pilot.is_finished() or shift.stance is :served | :boiled_over { return :arrived }
    if shift.pressure < 2 * boiler.ear_flow { has_run_dry = true }
    if shift.stance == :standing and shift.pressure == 0 { break }
    _ = shift.tick(ears)
  }

  if has_run_dry { :ran_dry } else { :went_astray }
}

// The same kitchen made of glass, with a disaster far off in every direction, so he never runs dry.
fn with_endless_steam(layout: Kitchen, start: Point) -> Shift {
  solids = layout.blocks.filter(it => it.material.stops_chef)
  var mistakes = List<Mistake>()
  for x in [-90_000, 0, 90_000] {
    for y in [-90_000, -1000, 90_000] {
      mistakes.push(Mistake { dish: :roast, place: Point { x, y } })
    }
  }

  blocks = solids.map(it => Block { ..it, material: :glass })
  var shift = Shift(Kitchen { ..layout, start, mistakes, blocks })
  while shift.pressure < boiler.full { _ = shift.tick(boiler.Ears {}) }
  shift
}

test "with endless steam, the autopilot gets from any perch to any other" {
  level = Level.all[each(0..5)]
  spots = perches(level)
  expect spots.last()?.y == level.kitchen().dining_room.y
  for from in spots {
    for to in spots {
      var shift = with_endless_steam(level.kitchen(), from)
      expect follow(edit shift, way(level.kitchen(), from, to)) == :arrived
    }
  }
}
