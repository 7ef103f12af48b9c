import ./boiler
import ./flight
import ./kitchen { Block, Mistake }
import ./levels { Level }
import ./pilot { Pilot }
import ./routes
import ./shift { Shift }

// The places where it lands: the start, each dish, and wherever the demonstration stops to refuel.
// The dining room comes last.
pub fn perches(level: Level) -> List<Point> {
  layout = level.kitchen()
  var spots: List<Point> = [layout.start] + layout.mistakes.map(it => it.place)
  for step in routes.route(level) {
    if step is :land(x, y) and not spots.any(it => it.y == y and (it.x - x).abs() < 50) {
      spots.push(Point { x, y })
    }
  }

  spots
}

pub type Trip = arrived | ran_dry | went_astray

// Flies until the steps are done, the shift is over, or he's on the ground with no steam.
pub fn follow(edit shift: Shift, steps: List<Step>) -> Trip {
  var pilot = Pilot(steps), has_run_dry = false
  for _ in 0..30 * flight.ticks_per_second {
    if shift.stance is :crashed(_) { break }
    ears = pilot.choose_ears(shift)
    if pilot.is_finished() or shift.stance is :served | :boiled_over { return :arrived }
    if shift.pressure < 2 * boiler.ear_flow { has_run_dry = true }
    if shift.stance == :standing and shift.pressure == 0 { break }
    _ = shift.tick(ears)
  }

  if has_run_dry { :ran_dry } else { :went_astray }
}

// The same kitchen made of glass, with a disaster far off in every direction, so he never runs dry.
fn with_endless_steam(layout: Kitchen, start: Point) -> Shift {
  solids = layout.blocks.filter(it => it.material.stops_chef)
  var mistakes = List<Mistake>()
  for x in [-90_000, 0, 90_000] {
    for y in [-90_000, -1000, 90_000] {
      mistakes.push(Mistake { dish: :roast, place: Point { x, y } })
    }
  }

  blocks = solids.map(it => Block { ..it, material: :glass })
  var shift = Shift(Kitchen { ..layout, start, mistakes, blocks })
  while shift.pressure < boiler.full { _ = shift.tick(boiler.Ears {}) }
  shift
}

test "with endless steam, the autopilot gets from any perch to any other" {
  level = Level.all[each(0..5)]
  spots = perches(level)
  expect spots.last()?.y == level.kitchen().dining_room.y
  for from in spots {
    for to in spots {
      var shift = with_endless_steam(level.kitchen(), from)
      expect follow(edit shift, way(level.kitchen(), from, to)) == :arrived
    }
  }
}

// This steps along the line, and shares nothing with the test that the wayfinder uses.
fn touches_a_solid(layout: Kitchen, line: [Point]) -> Bool {
  for i in 1..line.size {
    (from, to) = (line[i - 1], line[i])
    steps = max((to.x - from.x).abs(), (to.y - from.y).abs()) / 4 + 1
    for step in 0..=steps {
      (x, y) = (from.x + (to.x - from.x) * step / steps, from.y + (to.y - from.y) * step / steps)
      for block in layout.blocks {
        rect = block.rect
        is_inside = rect.left <= x <= rect.right and rect.bottom <= y <= rect.top
        if is_inside and block.material != :laundry { return true }
      }
    }
  }

  false
}

test "there's a clear line between any two dishes, and to each from wherever he could be paused" {
  set_time_limit(120s)
  layout = Level.all[each(0..5)].kitchen()
  goals = layout.mistakes.map(it => it.center())
    + [Point { x: layout.dining_room.left + 210, y: layout.dining_room.y + 24 }]

  // These put him hard against every side and corner of every block.
  xs = Set.of(layout.blocks.flat_map(it => [it.rect.left - 24, it.rect.right + 24]) + [400])
  ys = Set.of(layout.blocks.flat_map(it => [it.rect.bottom - 36, it.rect.top + 36]))
  var starts = copy goals
  for x in xs {
    for y in ys {
      is_indoors = 0 < x < kitchen.width and 0 < y < layout.height
      if is_indoors and flight.obstacle(F64(x), F64(y), layout.blocks) is none {
        starts.push(Point { x, y })
      }
    }
  }

  for from in starts {
    for to in goals {
      line = path(layout, from, to)
      expect line.first() == from and line.last() == to and not touches_a_solid(layout, line)
    }
  }
}

test "a line goes straight through laundry" {
  (toast, above) = (Point { x: 715, y: 24 }, Point { x: 715, y: 300 })
  expect path(Level.brasserie.kitchen(), above, toast) == [above, toast]
}
