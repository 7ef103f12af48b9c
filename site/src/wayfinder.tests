import ./kitchen { Block, Mistake }

// The same kitchen made of glass, with a disaster far off in every direction, so he never runs dry.
fn with_endless_steam(layout: Kitchen, start: Point) -> Shift {
  solids = layout.blocks.filter(it => it.material.stops_chef)
  var mistakes = List<Mistake>()
  for x in [-90_000, 0, 90_000] {
    for y in [-90_000, -1000, 90_000] {
      mistakes.push(Mistake { dish: :roast, place: Point { x, y } })
    }
  }

  blocks = solids.map(it => Block { ..it, material: :glass })
  var shift = Shift(Kitchen { ..layout, start, mistakes, blocks })
  while shift.pressure < boiler.full { _ = shift.tick(boiler.Ears {}) }
  shift
}

test "with endless steam, the autopilot gets from any perch to any other" {
  level = Level.all[each(0..5)]
  spots = perches(level)
  expect spots.last()?.y == level.kitchen().dining_room.y
  for from in spots {
    for to in spots {
      var shift = with_endless_steam(level.kitchen(), from)
      expect follow(edit shift, way(level.kitchen(), from, to)) == :arrived
    }
  }
}

// This steps along the line, and shares nothing with the test that the wayfinder uses.
fn touches_a_solid(layout: Kitchen, line: [Point]) -> Bool {
  for i in 1..line.size {
    (from, to) = (line[i - 1], line[i])
    steps = max((to.x - from.x).abs(), (to.y - from.y).abs()) / 4 + 1
    for step in 0..=steps {
      (x, y) = (from.x + (to.x - from.x) * step / steps, from.y + (to.y - from.y) * step / steps)
      for block in layout.blocks {
        rect = block.rect
        is_inside = rect.left <= x <= rect.right and rect.bottom <= y <= rect.top
        if is_inside and block.material != :laundry { return true }
      }
    }
  }

  false
}

// Each dish, and the dining room.
fn stops(layout: Kitchen) -> List<Point> {
  layout.mistakes.map(it => it.center())
    + [Point { x: layout.dining_room.left + 210, y: layout.dining_room.y + 24 }]
}

fn expect_a_clear_line(layout: Kitchen, from: Point, to: Point) {
  line = path(layout, from, to)
  expect line.first() == from and line.last() == to and not touches_a_solid(layout, line)
}

test "there's a clear line between any two dishes, and to each from wherever he could be paused" {
  set_time_limit(120s)
  layout = Level.all[each(0..5)].kitchen()
  goals = stops(layout)

  // These put him hard against every side and corner of every block.
  xs = Set.of(layout.blocks.flat_map(it => [it.rect.left - 24, it.rect.right + 24]) + [400])
  ys = Set.of(layout.blocks.flat_map(it => [it.rect.bottom - 36, it.rect.top + 36]))
  var starts = copy goals
  for x in xs {
    for y in ys {
      is_indoors = 0 < x < kitchen.width and 0 < y < layout.height
      if is_indoors and flight.obstacle(F64(x), F64(y), layout.blocks) is none {
        starts.push(Point { x, y })
      }
    }
  }

  for from in starts {
    for to in goals { expect_a_clear_line(layout, from, to) }
  }
}

// With a step of 1, this tries every point where he can be, which takes a few minutes. Do that
// after changing a kitchen or the search.
const grid_step = 3

test "there's a clear line from all over every kitchen" {
  set_time_limit(120s)
  layout = Level.all[each(0..5)].kitchen()
  goals = stops(layout)
  for x in 24..=kitchen.width - 24 by grid_step {
    for y in 36..=layout.height - 36 by grid_step {
      if flight.obstacle(F64(x), F64(y), layout.blocks) is none {
        expect_a_clear_line(layout, Point { x, y }, goals[(x + y) / grid_step % goals.size])
      }
    }
  }
}

test "a line goes straight through laundry" {
  (toast, above) = (Point { x: 715, y: 24 }, Point { x: 715, y: 300 })
  expect path(Level.brasserie.kitchen(), above, toast) == [above, toast]
}

// Places all along every floor, with the very ends, and those that are hard against a wall.
pub fn standing_spots(layout: Kitchen) -> List<Point> {
  var spots = List<Point>()
  for block in layout.blocks.filter(it => it.material.stops_chef and it.rect.top < layout.height) {
    (left, right, y) = (block.rect.left - 23, block.rect.right + 23, block.rect.top)
    free = List.filled_by(kitchen.width, x => x).filter(x => {
      left <= x <= right and flight.obstacle(F64(x), F64(y + 36), layout.blocks) is none
    })

    for x in free {
      if x % 70 == 0 or not free.has(x - 1) or not free.has(x + 1) { spots.push(Point { x, y }) }
    }
  }

  spots
}

test "with endless steam, the autopilot gets to the perches from wherever a player may have landed" {
  set_time_limit(120s)
  level = Level.all[each(0..5)]
  var missed = List<(Point, Point)>()
  for from in standing_spots(level.kitchen()) {
    for to in perches(level) {
      var shift = with_endless_steam(level.kitchen(), from)
      if follow(edit shift, way(level.kitchen(), from, to)) != :arrived { missed.push((from, to)) }
    }
  }

  // From the far end of the Bistro's counter, the way to the start is so flat that he scrapes along
  // the top. He never needs that trip, since he can see the cake from where he is.
  scraped = [700, 770, 776].map(x => (Point { x, y: 70 }, level.kitchen().start))
  expect missed == if level == :bistro { scraped } else { [] }
}
