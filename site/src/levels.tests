import ./flight { Body }
import ./shift { Shift }

fn has_floor_under(kitchen: Kitchen, spot: Point) -> Bool {
  kitchen.blocks.any(it => {
    it.material.stops_chef and it.rect.top == spot.y and it.rect.left <= spot.x <= it.rect.right
  })
}

test "he starts on a floor, in the clear, and facing a mistake" (level: Level) {
  layout = level.kitchen()
  shift = Shift(layout)
  expect has_floor_under(layout, layout.start)
  expect flight.obstacle(shift.body.x, shift.body.y, layout.blocks) is none
  expect shift.anger() > 0
}

test "each mat lies on a floor, with no wall across it" (level: Level) {
  layout = level.kitchen()
  for it in layout.mistakes {
    mat = it.mat()
    (left, right) = (Point { x: mat.left, y: mat.y + 1 }, Point { x: mat.right, y: mat.y + 1 })
    expect has_floor_under(layout, Point { ..left, y: mat.y })
    expect has_floor_under(layout, Point { ..right, y: mat.y })
    expect not layout.blocks.any(other => other.rect.is_crossed(left, right))
  }
}

// A fall ends on the first block in the list that he touches. If one tick could take him onto two
// floors of different heights, he might be stood on the lower, inside the higher.
test "no two floors that he could touch at once are within a tick's fall of each other" (
  level: Level,
) {
  fastest_fall = (flight.gravity + 2.0 * flight.ear_thrust) / flight.air_drag
  solids = level.kitchen().blocks.filter(it => it.material.stops_chef).map(it => it.rect)
  for low in solids {
    for high in solids.filter(it => it.top > low.top) {
      gap = max(low.left - high.right, high.left - low.right)
      expect F64(gap) >= 2.0 * flight.half_width
        or F64(high.top - low.top) > fastest_fall / F64(flight.ticks_per_second)
    }
  }
}

test "no kitchen has the same dish twice" (level: Level) {
  mistakes = level.kitchen().mistakes
  expect Set.of(mistakes.map(it => it.dish)).size == mistakes.size
}

expect Level.bistro.next() == Level.brasserie
expect Level.hotel.next() is none
