import ./flight
import ./levels { Level }

// This steps along the line, and shares nothing with the test that the wayfinder uses.
fn touches_a_solid(layout: Kitchen, line: [Point]) -> Bool {
  for i in 1..line.size {
    (from, to) = (line[i - 1], line[i])
    steps = max((to.x - from.x).abs(), (to.y - from.y).abs()) / 4 + 1
    for step in 0..=steps {
      (x, y) = (from.x + (to.x - from.x) * step / steps, from.y + (to.y - from.y) * step / steps)
      for block in layout.blocks {
        rect = block.rect
        is_inside = rect.left <= x <= rect.right and rect.bottom <= y <= rect.top
        if is_inside and block.material != :laundry { return true }
      }
    }
  }

  false
}

// Each dish, and the dining room.
fn stops(layout: Kitchen) -> List<Point> {
  layout.mistakes.map(it => it.center())
    + [Point { x: layout.dining_room.left + 210, y: layout.dining_room.y + 24 }]
}

fn expect_a_clear_line(layout: Kitchen, from: Point, to: Point) {
  line = path(layout, from, to)
  expect line.first() == from and line.last() == to and not touches_a_solid(layout, line)
}

test "there's a clear line between any two dishes, and to each from wherever he could be paused" {
  set_time_limit(120s)
  layout = Level.all[each(0..5)].kitchen()
  goals = stops(layout)

  // These put him hard against every side and corner of every block.
  xs = Set.of(layout.blocks.flat_map(it => [it.rect.left - 24, it.rect.right + 24]) + [400])
  ys = Set.of(layout.blocks.flat_map(it => [it.rect.bottom - 36, it.rect.top + 36]))
  var starts = copy goals
  for x in xs {
    for y in ys {
      is_indoors = 0 < x < kitchen.width and 0 < y < layout.height
      if is_indoors and flight.obstacle(F64(x), F64(y), layout.blocks) is none {
        starts.push(Point { x, y })
      }
    }
  }

  for from in starts {
    for to in goals { expect_a_clear_line(layout, from, to) }
  }
}

// With a step of 1, this tries every point where he can be, which takes a few minutes. Do that
// after changing a kitchen or the search.
const grid_step = 3

test "there's a clear line from all over every kitchen" {
  set_time_limit(120s)
  layout = Level.all[each(0..5)].kitchen()
  goals = stops(layout)
  for x in 24..=kitchen.width - 24 by grid_step {
    for y in 36..=layout.height - 36 by grid_step {
      if flight.obstacle(F64(x), F64(y), layout.blocks) is none {
        expect_a_clear_line(layout, Point { x, y }, goals[(x + y) / grid_step % goals.size])
      }
    }
  }
}

test "a line goes straight through laundry" {
  (toast, above) = (Point { x: 715, y: 24 }, Point { x: 715, y: 300 })
  expect path(Level.brasserie.kitchen(), above, toast) == [above, toast]
}
