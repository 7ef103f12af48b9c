type Small = Int where 0 <= it <= 8

const square = Rect { left: 2, right: 4, bottom: 2, top: 4 }

fn point(x: Int, y: Int) -> Point { Point { x, y } }

test "a line crosses what it passes through or grazes" {
  expect square.is_crossed(point(0, 3), point(8, 3))
  expect square.is_crossed(point(0, 4), point(8, 4))
  expect square.is_crossed(point(0, 4), point(4, 0))
}

test "a line doesn't cross what it passes by or stops short of" {
  expect not square.is_crossed(point(0, 3), point(3, 0))
  expect not square.is_crossed(point(0, 3), point(1, 3))
}

test "a line crosses a rectangle just when a walk along it steps inside" (
  x: Small,
  y: Small,
  to_x: Small,
  to_y: Small,
) {
  // Every length up to 8 divides 840, so the walk stops on each grid line that it passes.
  steps = 840
  var has_entered = false
  for step in 0..=steps {
    at_x = x * steps + (to_x - x) * step
    at_y = y * steps + (to_y - y) * step
    if 2 * steps <= at_x <= 4 * steps and 2 * steps <= at_y <= 4 * steps { has_entered = true }
  }

  expect square.is_crossed(point(x, y), point(to_x, to_y)) == has_entered
}
