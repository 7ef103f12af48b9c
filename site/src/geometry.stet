// Points and rectangles in whole units, so that a line of sight is decided exactly. x runs to the
// right and y runs up.

pub data Point { x: Int, y: Int }

// A rectangle includes its edges, so no line slips through the seam between two of them.
pub data Rect { left: Int, right: Int, bottom: Int, top: Int }

pub fn Rect.width(self) -> Int { @right - @left }
pub fn Rect.height(self) -> Int { @top - @bottom }

// Whether the point that lies `step / steps` of the way from `from` to `to` is in the rectangle.
// Both sides are multiplied by `steps`, so that nothing is rounded.
spec fn Rect.holds_step(self, from: Point, to: Point, step: Int, steps: Int) -> Bool {
  x = from.x * steps + (to.x - from.x) * step
  y = from.y * steps + (to.y - from.y) * step
  steps > 0
    and 0 <= step <= steps
    and @left * steps <= x <= @right * steps
    and @bottom * steps <= y <= @top * steps
}

// Whether any point at all between `from` and `to` is in the rectangle.
pub spec fn Rect.is_in_the_way(self, from: Point, to: Point) -> Bool {
  any steps: Int {
    any step: Int { @holds_step(from, to, step, steps) }
  }
}

// Whether the straight line between two points touches the rectangle.
pub fn Rect.is_crossed(self, from: Point, to: Point) -> Bool {
  claim if @is_in_the_way(from, to) { result }

  if max(from.x, to.x) < @left or min(from.x, to.x) > @right { return false }
  if max(from.y, to.y) < @bottom or min(from.y, to.y) > @top { return false }

  // The line can still miss, by having all four corners on the same side of it.
  a = side_of(from, to, @left, @bottom)
  b = side_of(from, to, @left, @top)
  c = side_of(from, to, @right, @bottom)
  d = side_of(from, to, @right, @top)
  prove every steps: Int, step: Int {
    if @holds_step(from, to, step, steps) {
      min(min(a, b), min(c, d)) <= 0 <= max(max(a, b), max(c, d))
    }
  } by {
    lies_between_corners(self, from, to, step, steps)
  }

  min(min(a, b), min(c, d)) <= 0 <= max(max(a, b), max(c, d))
}

// This is positive to the left of the line, negative to its right, and zero on it.
fn side_of(from: Point, to: Point, x: Int, y: Int) -> Int {
  (to.x - from.x) * (y - from.y) - (to.y - from.y) * (x - from.x)
}

// If a point of the line is in the rectangle, the corners can't all be on one side of the line.
proof fn lies_between_corners(rect: Rect, from: Point, to: Point, step: Int, steps: Int) {
  spec dx = to.x - from.x
  spec dy = to.y - from.y
  claim if rect.holds_step(from, to, step, steps) {
    min(dx * (rect.bottom - from.y), dx * (rect.top - from.y))
        <= max(dy * (rect.left - from.x), dy * (rect.right - from.x))
      and min(dy * (rect.left - from.x), dy * (rect.right - from.x))
        <= max(dx * (rect.bottom - from.y), dx * (rect.top - from.y))
  }

  // The same argument is made once for each axis.
  if rect.holds_step(from, to, step, steps) {
    scaling_keeps_between(rect.bottom - from.y, rect.top - from.y, dy * step, steps, dx)
    scaling_keeps_between(rect.left - from.x, rect.right - from.x, dx * step, steps, dy)
  }
}

proof fn scaling_keeps_between(low: Int, high: Int, middle: Int, steps: Int, factor: Int) {
  require steps > 0 and low * steps <= middle <= high * steps
  claim min(factor * low, factor * high) * steps <= factor * middle
  claim factor * middle <= max(factor * low, factor * high) * steps
}
