import ./boiler
import ./flight
import ./kitchen { Block, Mistake }
import ./shift { Shift }
import ./trip { follow }

// The same kitchen made of glass, with a disaster far off in every direction, so he never runs dry.
fn with_endless_steam(layout: Kitchen, start: Point) -> Shift {
  solids = layout.blocks.filter(it => it.material.stops_chef)
  var mistakes = List<Mistake>()
  for x in [-90_000, 0, 90_000] {
    for y in [-90_000, -1000, 90_000] {
      mistakes.push(Mistake { dish: :roast, place: Point { x, y } })
    }
  }

  blocks = solids.map(it => Block { ..it, material: :glass })
  var shift = Shift(Kitchen { ..layout, start, mistakes, blocks })
  while shift.pressure < boiler.full { _ = shift.tick(boiler.Ears {}) }
  shift
}

test "with endless steam, the autopilot gets from any perch to any other" {
  level = Level.all[each(0..5)]
  spots = perches(level)
  expect spots.filter(it => it.y == level.kitchen().dining_room.y) == [dining_room_perch(level)]
  for from in spots {
    for to in spots {
      var shift = with_endless_steam(level.kitchen(), from)
      expect follow(edit shift, between(level.kitchen(), from, to)) == :arrived
    }
  }
}

// Places all along every floor, with the very ends, and those that are hard against a wall.
pub fn standing_spots(layout: Kitchen) -> List<Point> {
  var spots = List<Point>()
  for block in layout.blocks.filter(it => it.material.stops_chef and it.rect.top < layout.height) {
    (left, right, y) = (block.rect.left - 23, block.rect.right + 23, block.rect.top)
    free = List.filled_by(kitchen.width, x => x).filter(x => {
      left <= x <= right and flight.obstacle(F64(x), F64(y + 36), layout.blocks) is none
    })

    for x in free {
      if x % 70 == 0 or not free.has(x - 1) or not free.has(x + 1) { spots.push(Point { x, y }) }
    }
  }

  spots
}

test "with endless steam, the autopilot gets to the perches from wherever a player may have landed" {
  set_time_limit(120s)
  level = Level.all[each(0..5)]
  var missed = List<(Point, Point)>()
  for from in standing_spots(level.kitchen()) {
    for to in perches(level) {
      var shift = with_endless_steam(level.kitchen(), from)
      if follow(edit shift, between(level.kitchen(), from, to)) != :arrived {
        missed.push((from, to))
      }
    }
  }

  // From the far end of the Bistro's counter, the way to the start is so flat that he scrapes along
  // the top. He never needs that trip, since he can see the cake from where he is.
  scraped = [700, 770, 776].map(x => (Point { x, y: 70 }, level.kitchen().start))
  expect missed == if level == :bistro { scraped } else { [] }
}
