import ./flight { Body }
import ./shift { Shift }

fn has_floor_under(kitchen: Kitchen, spot: Point) -> Bool {
  kitchen.blocks.any(it => {
    it.material.stops_chef and it.rect.top == spot.y and it.rect.left <= spot.x <= it.rect.right
  })
}

test "he starts on a floor, in the clear, and facing a mistake" (level: Level) {
  layout = level.kitchen()
  shift = Shift(layout)
  expect has_floor_under(layout, layout.start)
  expect flight.obstacle(shift.body.x, shift.body.y, layout.blocks) is none
  expect shift.anger() > 0
}

test "each mat lies on a floor, with no wall across it" (level: Level) {
  layout = level.kitchen()
  for it in layout.mistakes {
    mat = it.mat()
    (left, right) = (Point { x: mat.left, y: mat.y + 1 }, Point { x: mat.right, y: mat.y + 1 })
    expect has_floor_under(layout, Point { ..left, y: mat.y })
    expect has_floor_under(layout, Point { ..right, y: mat.y })
    expect not layout.blocks.any(other => other.rect.is_crossed(left, right))
  }
}

test "no kitchen has the same dish twice" (level: Level) {
  mistakes = level.kitchen().mistakes
  expect Set.of(mistakes.map(it => it.dish)).size == mistakes.size
}

expect Level.bistro.next() == Level.brasserie
expect Level.hotel.next() is none
