import ./geometry { Rect }
import ./kitchen { Block, Dish, Floor }

const both = Ears { left: true, right: true }

fn mistake_at(dish: Dish, x: Int) -> Mistake { Mistake { dish, place: Point { x, y: 0 } } }

// An open floor, with the chef at 100.
fn open_floor(mistakes: List<Mistake>, dining_from: Int = 5000) -> Shift {
  Shift(Kitchen {
    height: 2000,
    blocks: [
      Block { material: :brick, rect: Rect { left: -9000, right: 9000, bottom: -40, top: 0 } },
    ],
    mistakes,
    start: Point { x: 100, y: 0 },
    dining_room: Floor { left: dining_from, right: 9000, y: 0 },
  })
}

fn Shift.hold(edit self, ears: Ears, ticks: Int) {
  for _ in 0..ticks { _ = @tick(ears) }
}

// Goes straight up on both ears, and says how the fall ends.
fn Shift.hop(edit self, ticks: Int = 20) -> Event {
  @hold(both, ticks)
  var event = Event.nothing
  while @stance == :flying { event = @tick(Ears {}) }
  event
}

test "staring fills the boiler up to its limit, and looking away stops that" {
  var shift = open_floor([mistake_at(:cake, 500)])
  shift.hold(Ears {}, 100)
  expect shift.pressure == 1800
  shift.hold(Ears { right: true }, 1)
  shift.hold(Ears {}, 100)
  expect shift.pressure == 1792 and shift.in_sight().is_empty()
  shift.hold(Ears { left: true }, 1)
  shift.hold(Ears {}, 2000)
  expect shift.pressure == full
}

test "an empty boiler doesn't lift him, but he can still turn round to find a mistake" {
  var shift = open_floor([mistake_at(:cake, -500)])
  shift.hold(both, 100)
  expect shift.stance == :standing and shift.body.feet() == Point { x: 100, y: 0 }
  expect not shift.is_stranded()
  shift.hold(Ears { right: true }, 1)
  expect shift.pressure == 18
}

test "a landing between two mistakes fixes only one, and the next fixes the other" {
  (cake, sauce) = (mistake_at(:cake, 170), mistake_at(:sauce, 180))
  var shift = open_floor([cake, sauce])
  shift.hold(Ears {}, 100)
  expect shift.hop() == :repaired(cake) and shift.unfixed == [sauce]
  expect shift.anger() == 30
  expect shift.hop() == :repaired(sauce) and shift.anger() == 0
  expect shift.hop() == :landed
}

test "a landing just off the mat fixes nothing, and nor does a crash on it" {
  var short = open_floor([mistake_at(:cake, 181)])
  short.hold(Ears {}, 100)
  expect short.hop() == :landed

  var reckless = open_floor([mistake_at(:cake, 170)])
  reckless.hold(Ears {}, 900)
  expect reckless.hop(ticks: 240) == :crashed and reckless.unfixed.size == 1
}

test "a retry gives back the landing's steam, and never the mistake" {
  var shift = open_floor([mistake_at(:cake, 170)])
  shift.hold(Ears {}, 900)
  _ = shift.hop()
  landed_with = shift.pressure
  for _ in 0..3 {
    expect shift.hop(ticks: 240) == :crashed
    shift.retry_landing()
    expect shift.stance == :standing and shift.pressure == landed_with and shift.unfixed.is_empty()
  }

  expect shift.retries == 3
}

test "a chef who hops his steam away can go back to his last repair" {
  var shift = open_floor([mistake_at(:cake, 170)])
  shift.hold(Ears {}, 100)
  _ = shift.hop()
  repaired_with = shift.pressure
  while shift.pressure > 0 { _ = shift.hop() }
  shift.retry_landing()
  expect shift.is_stranded()
  shift.return_to_repair()
  expect shift.pressure == repaired_with and not shift.is_stranded()
}

test "he boils over if he arrives angry, and is served once he has let off steam" {
  var shift = open_floor([mistake_at(:cake, 170)], dining_from: 0)
  shift.hold(Ears {}, 900)
  _ = shift.hop()
  expect shift.hop() == :boiled_over
  shift.retry_landing()
  while shift.pressure > calm + 320 { shift.hold(Ears { left: true }, 1) }
  expect shift.hop() == :served
}

test "the dining room is just a floor while a dish is still ruined" {
  var shift = open_floor([mistake_at(:toast, 900)], dining_from: 0)
  shift.hold(Ears {}, 60)
  expect shift.hop() == :landed and shift.pressure <= calm
}
