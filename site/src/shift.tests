import ./coach
import ./geometry { Rect }
import ./kitchen { Block, Dish, Floor }
import ./levels { Level }

const both = Ears { left: true, right: true }

fn mistake_at(dish: Dish, x: Int) -> Mistake { Mistake { dish, place: Point { x, y: 0 } } }

// An open floor, with the chef at 100.
fn open_floor(mistakes: List<Mistake>, dining_from: Int = 5000) -> Shift {
  Shift(Kitchen {
    height: 2000,
    blocks: [
      Block { material: :brick, rect: Rect { left: -9000, right: 9000, bottom: -40, top: 0 } },
    ],
    mistakes,
    start: Point { x: 100, y: 0 },
    dining_room: Floor { left: dining_from, right: 9000, y: 0 },
  })
}

fn Shift.hold(edit self, ears: Ears, ticks: Int) {
  for _ in 0..ticks { _ = @tick(ears) }
}

// Goes straight up on both ears, and says how the fall ends.
fn Shift.hop(edit self, ticks: Int = 20) -> Event {
  @hold(both, ticks)
  var event = Event.nothing
  while @stance == :flying { event = @tick(Ears {}) }
  event
}

test "staring fills the boiler up to its limit, and looking away stops that" {
  var shift = open_floor([mistake_at(:cake, 500)])
  shift.hold(Ears {}, 100)
  expect shift.pressure == 1800
  shift.hold(Ears { right: true }, 1)
  shift.hold(Ears {}, 100)
  expect shift.pressure == 1792 and shift.in_sight().is_empty()
  shift.hold(Ears { left: true }, 1)
  shift.hold(Ears {}, 2000)
  expect shift.pressure == full
}

test "an empty boiler doesn't lift him, but he can still turn round to find a mistake" {
  var shift = open_floor([mistake_at(:cake, -500)])
  shift.hold(both, 100)
  expect shift.stance == :standing and shift.body.feet() == Point { x: 100, y: 0 }
  expect not shift.is_stranded()
  shift.hold(Ears { right: true }, 1)
  expect shift.pressure == 18
}

test "a landing between two mistakes fixes only one, and the next fixes the other" {
  (cake, sauce) = (mistake_at(:cake, 170), mistake_at(:sauce, 180))
  var shift = open_floor([cake, sauce])
  shift.hold(Ears {}, 100)
  expect shift.hop() == :repaired(cake) and shift.unfixed == [sauce]
  expect shift.anger() == 30
  expect shift.hop() == :repaired(sauce) and shift.anger() == 0
  expect shift.hop() == :landed
}

test "a landing just off the mat fixes nothing, and nor does a crash on it" {
  var short = open_floor([mistake_at(:cake, 181)])
  short.hold(Ears {}, 100)
  expect short.hop() == :landed

  var reckless = open_floor([mistake_at(:cake, 170)])
  reckless.hold(Ears {}, 900)
  expect reckless.hop(ticks: 240) == :crashed and reckless.unfixed.size == 1
}

test "a retry gives back the landing's steam, and never the mistake" {
  var shift = open_floor([mistake_at(:cake, 170)])
  shift.hold(Ears {}, 900)
  _ = shift.hop()
  landed_with = shift.pressure
  for _ in 0..3 {
    expect shift.hop(ticks: 240) == :crashed
    shift.retry_landing()
    expect shift.stance == :standing and shift.pressure == landed_with and shift.unfixed.is_empty()
  }

  expect shift.retries == 3
}

test "a chef who hops his steam away can go back to his last repair" {
  var shift = open_floor([mistake_at(:cake, 170)])
  shift.hold(Ears {}, 100)
  _ = shift.hop()
  repaired_with = shift.pressure
  while shift.pressure > 0 { _ = shift.hop() }
  shift.retry_landing()
  expect shift.is_stranded()
  shift.return_to_repair()
  expect shift.pressure == repaired_with and not shift.is_stranded()
}

test "he boils over if he arrives angry, and is served once he has let off steam" {
  var shift = open_floor([mistake_at(:cake, 170)], dining_from: 0)
  shift.hold(Ears {}, 900)
  _ = shift.hop()
  expect shift.hop() == :boiled_over
  shift.retry_landing()
  while shift.pressure > calm + 320 { shift.hold(Ears { left: true }, 1) }
  expect shift.hop() == :served
}

test "the dining room is just a floor while a dish is still ruined" {
  var shift = open_floor([mistake_at(:toast, 900)], dining_from: 0)
  shift.hold(Ears {}, 60)
  expect shift.hop() == :landed and shift.pressure <= calm
}

// He's let go with his middle at x, and his feet just above the height y.
fn dropped(level: Level, x: F64, y: Int, pressure: Pressure, unfixed: List<Mistake> = []) -> Shift {
  body = Body { x, y: F64(y) + flight.half_height + 0.1 }
  Shift { ..Shift(level.kitchen()), unfixed, body, stance: :flying, pressure }
}

// This is long enough for him to land on a floor that's just below, or to drop past it.
fn Shift.fall(edit self) { @hold(Ears {}, 6) }

test "dinner is served on the near edge of every dining room" {
  (level, x, psi) = each(
    (Level.bistro, 379.0, 12),
    (Level.brasserie, 434.0, 22),
    (Level.patisserie, 443.0, 8),
    (Level.cellar, 362.0, 22),
    (Level.hotel, 359.0, 25),
  )
  var shift = dropped(level, x, level.kitchen().dining_room.y, psi * boiler.units_per_psi)
  shift.fall()
  expect shift.stance == :served
}

test "coming down too fast on the dining room's edge is a crash" {
  var shift = dropped(:bistro, 379.0, 680, calm)
  shift.body.speed_y = -400.0
  shift.fall()
  expect shift.stance == :crashed(:too_fast)
}

test "a chef who comes down beyond the dining room's edge goes on falling" {
  var shift = dropped(:bistro, 350.0, 680, calm)
  shift.hold(Ears {}, 60)
  expect shift.stance == :flying and shift.body.feet().y < 650
}

test "the cake isn't saved until his middle is over its mat, which begins at 470" {
  (x, ruined) = each((463.0, 2), (469.0, 2), (470.0, 1))
  var shift = dropped(:bistro, x, 70, calm, unfixed: Level.bistro.kitchen().mistakes)
  shift.fall()
  expect shift.stance == :standing and shift.unfixed.size == ruined
}

// Each x at which he'd fit just above this block, a quarter of a unit apart. They run well past its
// ends, so that it's for the flight to say where it holds him up.
fn places_over(rect: Rect, layout: Kitchen) -> List<F64> {
  y = F64(rect.top) + flight.half_height + 0.1
  var places = List<F64>()
  for quarters in 4 * max(rect.left - 60, 0)..=4 * min(rect.right + 60, kitchen.width) {
    x = F64(quarters) / 4.0
    if y < F64(layout.height) and flight.obstacle(x, y, layout.blocks) is none { places.push(x) }
  }

  places
}

test "he's in the dining room wherever its floor holds him up, and nowhere else" {
  set_time_limit(120s)
  (level, leftmost, rightmost) = each(
    (Level.bistro, 356, 776),
    (Level.brasserie, 24, 444),
    (Level.patisserie, 24, 444),
    (Level.cellar, 356, 776),
    (Level.hotel, 356, 776),
  )
  layout = level.kitchen()

  // Only the dining room's floor is at this height, so the height tells what he has landed on.
  room_y = layout.dining_room.y
  expect layout.blocks.count(block => block.rect.top == room_y) == 1

  var stood_at = List<Int>()
  for block in layout.blocks {
    y = block.rect.top
    for x in places_over(block.rect, layout) {
      var serene = dropped(level, x, y, calm), angry = dropped(level, x, y, calm + 1)
      var early = dropped(level, x, y, calm, unfixed: [layout.mistakes[0]])
      serene.fall()
      angry.fall()
      early.fall()
      is_in_room = early.stance == :standing and early.body.feet().y == room_y
      if is_in_room { stood_at.push(early.body.feet().x) }

      expect early.is_running()
      expect serene.stance == if is_in_room { :served } else { early.stance }
      expect angry.stance == if is_in_room { :boiled_over } else { early.stance }
      expect (coach.advice(early) == "The guests are still waiting for 1 dish.") == is_in_room
    }
  }

  expect stood_at.min() == leftmost and stood_at.max() == rightmost
}

type Move = hold(Ears, u8) | lift(u8) | retry | return_to_repair

test "in any kitchen, no flight, landing, crash or retry puts him in a wall or outside" (
  level: Level,
  moves: List<Move>,
) {
  var shift = Shift(level.kitchen())
  for move in moves {
    // Most flights would be short if he had to find his own steam.
    if shift.is_running() { shift.pressure = full }
    (ears, ticks) = match move {
      :hold(held, count) => (held, Int(count))
      :lift(count) => (both, Int(count))
      :retry | :return_to_repair => (Ears {}, 1)
    }

    if move == :retry { shift.retry_landing() }
    if move == :return_to_repair { shift.return_to_repair() }
    for _ in 0..ticks {
      _ = shift.tick(ears)
      (x, y) = (shift.body.x, shift.body.y)
      expect flight.obstacle(x, y, shift.kitchen.blocks) is none
      expect 24.0 <= x <= 776.0 and 36.0 <= y <= F64(shift.kitchen.height - 36)
    }
  }
}

test "at the very end of a floor, a straight hop lands on that floor again" {
  (x, y) = each((356.3, 680), (353.7, 360))
  var shift = dropped(:bistro, x, y, calm, unfixed: Level.bistro.kitchen().mistakes)
  shift.fall()
  expect shift.stance == :standing and shift.body.feet().y == y
  if each(false, true) { shift.retry_landing() }
  expect shift.hop(ticks: 12) == :landed and shift.body.feet().y == y
}

test "wherever he lands in any kitchen, a straight hop brings him back to the same spot" {
  set_time_limit(120s)
  level = Level.all[each(0..5)]
  layout = level.kitchen()
  for block in layout.blocks {
    for x in places_over(block.rect, layout) {
      var shift = dropped(level, x, block.rect.top, calm, unfixed: layout.mistakes)
      shift.fall()
      if shift.stance != :standing { continue }
      spot = shift.body.feet()
      expect shift.hop(ticks: 12) == :landed and shift.body.feet() == spot
      shift.retry_landing()
      expect shift.hop(ticks: 12) == :landed and shift.body.feet() == spot
    }
  }
}

test "a floor stops his fall up to 24 units past its end, and no farther" {
  (x, y, stance) = each(
    (356.01, 680, Stance.standing),
    (356.0, 680, Stance.flying),
    (353.99, 360, Stance.standing),
    (354.0, 360, Stance.flying),
  )
  var shift = dropped(:bistro, x, y, calm, unfixed: Level.bistro.kitchen().mistakes)
  shift.fall()
  expect shift.stance == stance
}

test "a hop from the very end of a floor comes back, though one ear is shut a little late" {
  var shift = dropped(:bistro, 356.3, 680, calm, unfixed: Level.bistro.kitchen().mistakes)
  shift.fall()
  shift.hold(both, 12)
  shift.hold(each(Ears { left: true }, Ears { right: true }), 3)
  expect shift.hop(ticks: 0) == :landed and shift.body.feet() == Point { x: 356, y: 680 }
}
