// What the chef can see, and how angry it makes him.
import ./geometry { Point }
import ./kitchen { Block, Mistake }

// `direction` is an arrow of any length, along the middle of his view.
pub data Gaze { eye: Point, direction: Point }

// His view is a quarter of a circle, so he faces whatever is at least as far ahead as it is aside.
pub fn Gaze.faces(self, target: Point) -> Bool {
  claim result == @is_within_45_degrees(target)

  (dx, dy) = (target.x - @eye.x, target.y - @eye.y)
  ahead = dx * @direction.x + dy * @direction.y
  aside = dx * @direction.y - dy * @direction.x

  // The two parts make up the whole, so the cosine is large enough just when `ahead` is the larger.
  proof splits_into_ahead_and_aside(dx, dy, @direction.x, @direction.y)
  proof if ahead > 0 { squaring_keeps_order(aside, ahead) }

  ahead > 0 and aside.abs() <= ahead
}

// The cosine of the angle between his direction and the target is at least √½. Both sides are
// squared, so that nothing is rounded.
spec fn Gaze.is_within_45_degrees(self, target: Point) -> Bool {
  (dx, dy) = (target.x - @eye.x, target.y - @eye.y)
  (x, y) = (@direction.x, @direction.y)
  dot = dx * x + dy * y
  dot > 0 and 2 * dot * dot >= (dx * dx + dy * dy) * (x * x + y * y)
}

pub fn Gaze.sees(self, mistake: Mistake, blocks: [Block]) -> Bool {
  spec is_hidden = any block in blocks {
    block.material != :glass and block.rect.is_in_the_way(@eye, mistake.center())
  }

  // He sees every dish that he's facing, unless something other than glass is in the way.
  claim result == (@is_within_45_degrees(mistake.center()) and not is_hidden)

  target = mistake.center()
  @faces(target)
    and not blocks.any(block => block.material.stops_sight and block.rect.is_crossed(@eye, target))
}

// The pressure that these mistakes add in one tick.
pub fn Gaze.anger(self, mistakes: [Mistake], blocks: [Block]) -> Int {
  claim result == mistakes.filter(it => @sees(it, blocks)).sum(it => it.dish.severity.anger)
  claim result >= 0
  claim (result > 0) == mistakes.any(it => @sees(it, blocks))

  var total = 0
  for mistake in mistakes {
    if @sees(mistake, blocks) { total += mistake.dish.severity.anger }
  }

  total
}

// This is Pythagoras, for the parts of (dx, dy) that lie along (x, y) and across it.
proof fn splits_into_ahead_and_aside(dx: Int, dy: Int, x: Int, y: Int) {
  spec ahead = dx * x + dy * y
  spec aside = dx * y - dy * x
  claim ahead * ahead + aside * aside == (dx * dx + dy * dy) * (x * x + y * y)
}

proof fn squaring_keeps_order(aside: Int, ahead: Int) {
  require ahead > 0
  claim (-ahead <= aside <= ahead) == (aside * aside <= ahead * ahead)
}
