// Points and rectangles in whole units, so that a line of sight is decided exactly. x runs to the
// right and y runs up.

pub data Point { x: Int, y: Int }

pub fn Point.distance_to(self, other: Point) -> F64 { F64(other.x - @x).hypot(F64(other.y - @y)) }

// A rectangle includes its edges, so no line slips through the seam between two of them.
pub data Rect { left: Int, right: Int, bottom: Int, top: Int } where left <= right and bottom <= top

pub fn Rect.width(self) -> Int { @right - @left }
pub fn Rect.height(self) -> Int { @top - @bottom }

// A share of the way along a line, which may be as fine as you like.
spec data Share { step: Int, steps: Int }

// Whether the point that lies this share of the way from `from` to `to` is in the rectangle. Both
// sides are multiplied by `steps`, so that nothing is rounded.
spec fn Rect.holds_share(self, from: Point, to: Point, share: Share) -> Bool {
  x = from.x * share.steps + (to.x - from.x) * share.step
  y = from.y * share.steps + (to.y - from.y) * share.step
  share.steps > 0
    and 0 <= share.step <= share.steps
    and @left * share.steps <= x <= @right * share.steps
    and @bottom * share.steps <= y <= @top * share.steps
}

// Whether any point at all between `from` and `to` is in the rectangle.
pub spec fn Rect.is_in_the_way(self, from: Point, to: Point) -> Bool {
  any share: Share { @holds_share(from, to, share) }
}

// Whether the straight line between two points touches the rectangle.
pub fn Rect.is_crossed(self, from: Point, to: Point) -> Bool {
  claim result == @is_in_the_way(from, to)

  if max(from.x, to.x) < @left or min(from.x, to.x) > @right { return false }
  if max(from.y, to.y) < @bottom or min(from.y, to.y) > @top { return false }

  // The line can still miss, by having all four corners on the same side of it.
  a = side_of(from, to, @left, @bottom)
  b = side_of(from, to, @left, @top)
  c = side_of(from, to, @right, @bottom)
  d = side_of(from, to, @right, @top)
  is_between_corners = min(min(a, b), min(c, d)) <= 0 <= max(max(a, b), max(c, d))
  proof if is_between_corners { enters(self, from, to) }

  is_between_corners
}

// This is positive to the left of the line, negative to its right, and zero on it.
fn side_of(from: Point, to: Point, x: Int, y: Int) -> Int {
  (to.x - from.x) * (y - from.y) - (to.y - from.y) * (x - from.x)
}

// Whether the rectangle has a corner on each side of the line, or on the line itself.
spec fn Rect.straddles(self, from: Point, to: Point) -> Bool {
  (dx, dy) = (to.x - from.x, to.y - from.y)
  (left, right) = (dy * (@left - from.x), dy * (@right - from.x))
  (bottom, top) = (dx * (@bottom - from.y), dx * (@top - from.y))
  min(bottom, top) <= max(left, right) and min(left, right) <= max(bottom, top)
}

// The share of the way from `from` to `to` at which a number first lies between `low` and `high`.
spec fn entry(from: Int, to: Int, low: Int, high: Int) -> Share {
  if from < low { return Share { step: low - from, steps: to - from } }
  if from > high { return Share { step: from - high, steps: from - to } }
  Share { step: 0, steps: 1 }
}

// A line that passes is_crossed's tests is inside the rectangle as soon as it's in both its column
// and its row.
proof fn enters(rect: Rect, from: Point, to: Point) {
  require max(from.x, to.x) >= rect.left and min(from.x, to.x) <= rect.right
  require max(from.y, to.y) >= rect.bottom and min(from.y, to.y) <= rect.top
  require rect.straddles(from, to)
  claim rect.is_in_the_way(from, to)

  spec column = entry(from.x, to.x, rect.left, rect.right)
  spec row = entry(from.y, to.y, rect.bottom, rect.top)
  if column.step * row.steps >= row.step * column.steps {
    prove rect.holds_share(from, to, column)
  } else {
    prove rect.holds_share(from, to, row)
  }
}
