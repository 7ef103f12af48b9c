// The puffs of steam that he leaves behind. They're only for show.
import ./boiler { Jets }
import ./flight { Body, ticks_per_second }
import ./kitchen

const lifetime = 84
const ticks_between_puffs = 4

// Speeds are in units a tick, and `age` is in ticks.
pub data Puff { key id: Int, x: F64, y: F64, speed_x: F64, speed_y: F64, size: F64, age: Int = 0 }

pub fn Puff.radius(self) -> F64 { @size * (0.35 + F64(@age) / F64(lifetime)) }
pub fn Puff.opacity(self) -> F64 { 0.85 * (1.0 - F64(@age) / F64(lifetime)) }

pub type Steam { pub readonly puffs: List<Puff> = [], ticks: Int = 0, next_id: Int = 0 }

pub fn Steam.new() -> Steam { Steam {} }

pub fn Steam.tick(edit self, body: Body, jets: Jets) {
  for edit puff in @puffs {
    // Steam spreads along the outer walls and the ground, and doesn't go through them.
    puff.x = (puff.x + puff.speed_x).clamp(0.0, F64(kitchen.width))
    puff.y = max(0.0, puff.y + puff.speed_y)
    puff.speed_x *= 0.965
    puff.speed_y = puff.speed_y * 0.965 + 0.015
    puff.age += 1
  }

  @puffs.retain(puff => puff.age < lifetime)
  @ticks += 1
  if @ticks % ticks_between_puffs != 0 { return }
  if jets.left > 0 { @blow(body, -1.0) }
  if jets.right > 0 { @blow(body, 1.0) }
}

// A puff leaves the tip of the jet on that side, which is -1 for the left and 1 for the right.
fn Steam.blow(edit self, body: Body, side: F64) {
  // The sine of a count is irregular enough to stand in for a random number.
  wobble = (F64(@next_id) * 12.9898).sin()
  (x, y) = turned(38.0 * side, -26.0, body.lean)
  (speed_x, speed_y) = turned((0.7 + 0.5 * wobble) * side, -3.0, body.lean)
  @puffs.push(Puff {
    id: @next_id,
    x: body.x + x,
    y: body.y + y,
    speed_x: speed_x + body.speed_x / F64(ticks_per_second) / 2.0,
    speed_y: speed_y + body.speed_y / F64(ticks_per_second) / 2.0,
    size: 19.0 + 5.0 * wobble,
  })

  @next_id += 1
}

fn turned(x: F64, y: F64, clockwise: F64) -> (F64, F64) {
  (x * clockwise.cos() + y * clockwise.sin(), y * clockwise.cos() - x * clockwise.sin())
}
