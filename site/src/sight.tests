import ./geometry { Rect }
import ./kitchen { Dish, Material }

const rightward = Gaze { eye: Point { x: 100, y: 124 }, direction: Point { x: 1, y: 0 } }

fn mistake_at(dish: Dish, x: Int, y: Int) -> Mistake { Mistake { dish, place: Point { x, y } } }

fn screen_of(material: Material) -> List<Block> {
  [Block { material, rect: Rect { left: 200, right: 220, bottom: 0, top: 200 } }]
}

test "he sees what's within 45 degrees of straight ahead" {
  expect rightward.sees(mistake_at(:cake, 700, 100), [])
  expect rightward.sees(mistake_at(:cake, 300, 300), [])
  expect rightward.sees(mistake_at(:cake, 300, -100), [])
  expect not rightward.sees(mistake_at(:cake, 300, 301), [])
  expect not rightward.sees(mistake_at(:cake, 300, -101), [])
  expect not rightward.sees(mistake_at(:cake, 50, 100), [])
}

test "he sees through glass and nothing else" (material: Material) {
  expect rightward.sees(mistake_at(:cake, 300, 100), screen_of(material)) == (material == :glass)
}

test "a wall behind a dish doesn't hide it" {
  expect rightward.sees(mistake_at(:cake, 180, 100), screen_of(:brick))
}

test "the mistakes in sight add up, and those that are hidden or behind him add nothing" {
  mistakes = [
    mistake_at(:toast, 150, 100),
    mistake_at(:sauce, 180, 100),
    mistake_at(:cake, 300, 100),
    mistake_at(:roast, 20, 100),
  ]
  expect rightward.anger(mistakes, screen_of(:brick)) == 10 + 30
  expect rightward.anger([], []) == 0
}
