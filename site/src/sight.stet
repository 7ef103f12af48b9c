// What the chef can see, and how angry it makes him.
import ./geometry { Point }
import ./kitchen { Block, Mistake }

// `direction` is an arrow of any length, along the middle of his view.
pub data Gaze { eye: Point, direction: Point }

// His view is a quarter of a circle, so he faces whatever is at least as far ahead as it is aside.
pub fn Gaze.faces(self, target: Point) -> Bool {
  (dx, dy) = (target.x - @eye.x, target.y - @eye.y)
  ahead = dx * @direction.x + dy * @direction.y
  aside = dx * @direction.y - dy * @direction.x
  ahead > 0 and aside.abs() <= ahead
}

pub fn Gaze.sees(self, mistake: Mistake, blocks: [Block]) -> Bool {
  // He never sees a dish behind him, or through anything but glass.
  claim if result { @faces(mistake.center()) }
  claim every block in blocks {
    if block.material != :glass and block.rect.is_in_the_way(@eye, mistake.center()) { not result }
  }

  target = mistake.center()
  @faces(target)
    and not blocks.any(block => block.material.stops_sight and block.rect.is_crossed(@eye, target))
}

// The pressure that these mistakes add in one tick.
pub fn Gaze.anger(self, mistakes: [Mistake], blocks: [Block]) -> Int {
  claim result == mistakes.filter(it => @sees(it, blocks)).sum(it => it.dish.severity.anger)
  claim result >= 0
  claim (result > 0) == mistakes.any(it => @sees(it, blocks))

  var total = 0
  for mistake in mistakes {
    if @sees(mistake, blocks) { total += mistake.dish.severity.anger }
  }

  total
}
