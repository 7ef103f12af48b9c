// How the chef's body moves: thrust, spin, gravity, and what happens when he hits something.
import math { pi, tau }
import ./boiler { Ears, Jets }
import ./geometry { Point, Rect }
import ./kitchen { Block, Floor }
import ./sight { Gaze }

pub const ticks_per_second = 120
const tick_seconds = 1.0 / F64(ticks_per_second)

// These are in units, radians and seconds. One ear alone can't quite lift him.
pub const gravity = 480.0
pub const ear_thrust = 450.0
pub const air_drag = 1.15
const ear_spin = 8.5
const spin_drag = 4.5

// His tall hat slowly pulls him upright, like a balloon on a string.
const righting = 5.0

// The share of his speed that he keeps when he bounces off a wall or a ceiling.
const bounce = 0.35

// He turns to look the way he's going once he drifts faster than this.
const turning_speed = 25.0

pub const safe_speed = 310.0
pub const safe_lean = 0.8

// He collides as an upright box of this size, however he leans.
pub const half_width = 24.0
pub const half_height = 36.0

pub table Facing | sign: F64 {
  left           | -1.0
  right          | 1.0
}

// x and y are his middle, and `lean` is clockwise from upright.
pub data Body {
  x: F64,
  y: F64,
  speed_x: F64 = 0.0,
  speed_y: F64 = 0.0,
  lean: F64 = 0.0,
  spin: F64 = 0.0,
  facing: Facing = :right,
}

pub fn Body.standing_at(spot: Point, facing: Facing) -> Body {
  // He's upright and still, with his feet on the spot.
  claim result.x == F64(spot.x) and result.y == F64(spot.y) + half_height
  claim [result.speed_x, result.speed_y, result.lean, result.spin].all(it => it == 0.0)
  claim result.facing == facing

  Body { x: F64(spot.x), y: F64(spot.y) + half_height, facing }
}

pub fn Body.feet(self) -> Point { point_near(@x, @y - half_height) }

// He looks straight out of his face, so his view tips as he leans.
pub fn Body.gaze(self) -> Gaze {
  length = 1000.0 * @facing.sign
  Gaze {
    eye: point_near(@x, @y),
    direction: point_near(length * @lean.cos(), -length * @lean.sin()),
  }
}

fn point_near(x: F64, y: F64) -> Point {
  Point { x: x.round().to_int_clamped(), y: y.round().to_int_clamped() }
}

pub fn lifts_off(jets: Jets) -> Bool { F64(jets.total()) * thrust_per_unit > gravity }

const thrust_per_unit = ear_thrust / F64(boiler.ear_flow)
const spin_per_unit = ear_spin / F64(boiler.ear_flow)

// On the ground, one ear turns him the way that it would push him. That needs no steam.
pub fn Body.turned_by(self, ears: Ears) -> Body {
  claim identical(result, Body { ..self, facing: result.facing })

  if ears.left == ears.right { return self }
  Body { ..self, facing: if ears.left { :right } else { :left } }
}

// The steam pushes him toward the top of his hat, and spins him away from the ear that gives more.
pub fn Body.pushed_by(self, jets: Jets) -> Body {
  claim if jets.total() == 0 { identical(result, self) }
  claim identical(result.x, @x) and identical(result.y, @y)

  if jets.total() == 0 { return self }
  push = F64(jets.total()) * thrust_per_unit * tick_seconds
  Body {
    ..self,
    speed_x: @speed_x + push * @lean.sin(),
    speed_y: @speed_y + push * @lean.cos(),
    spin: @spin + F64(jets.left - jets.right) * spin_per_unit * tick_seconds,
  }
}

pub type Crash = too_fast | too_tilted
pub type Contact = clear | bump | landing(Point) | crash(Crash)
pub data Motion { body: Body, contact: Contact }

// One tick of falling, drifting and hitting things. A landing is rounded to a whole unit, which can
// stand him just off the end of a floor. So the spot that he took off from catches him too.
pub fn Body.coast(self, blocks: [Block], take_off: Point) -> Motion {
  spec falling = @pulled()
  spec is_too_hard = falling.speed_y < -safe_speed or falling.lean.abs() > safe_lean

  // He drifts on unless that would put him in a wall, and then he rises or sinks.
  spec drifted = @x + falling.speed_x * tick_seconds
  spec x = if obstacle(drifted, @y, blocks) is none { drifted } else { @x }
  spec y = @y + falling.speed_y * tick_seconds
  spec is_stopped = obstacle(x, y, blocks) is not none
  spec is_back =
    x.round().to_int_clamped() == take_off.x and y < F64(take_off.y) + half_height <= @y
  spec meets_floor = if is_stopped { falling.speed_y < 0.0 } else { is_back }

  // Meeting a floor is a crash if he's too fast or too tilted, and otherwise it's a landing.
  // Nothing else is either.
  claim (result.contact is :landing(_)) == (meets_floor and not is_too_hard)
  claim (result.contact is :crash(_)) == (meets_floor and is_too_hard)

  // He lands where he came down, on the block that stopped him or else where he took off.
  claim if result.contact is :landing(spot) {
    spot.x == x.round().to_int_clamped()
      and if is_stopped { spot.y == obstacle(x, y, blocks)?.top } else { spot == take_off }
  }

  // In the air, he only goes where his speed takes him.
  claim if not meets_floor {
    identical(result.body.x, x) and identical(result.body.y, if is_stopped { @y } else { y })
  }

  // Any new landing is on top of something solid, and he never flies into it.
  claim if result.contact is :landing(spot) and spot != take_off {
    blocks.any(block => block.material != :laundry and block.rect.top == spot.y)
  }

  claim if result.contact is :clear | :bump and obstacle(@x, @y, blocks) is none {
    obstacle(result.body.x, result.body.y, blocks) is none
  }

  // Without steam, nothing speeds his climb or his drift, or lifts him once he has stopped rising.
  // No flight comes near these limits.
  claim if @speed_y.abs() <= 1e6 { result.body.speed_y <= max(@speed_y - 3.9, 0.0) }
  claim if -1e6 <= @speed_y <= 0.0 and @y.abs() <= 1e6 and not meets_floor { result.body.y <= @y }
  claim if @speed_x.abs() <= 1e6 { result.body.speed_x.abs() <= @speed_x.abs() + 1e-6 }

  var body = @pulled()
  var contact = Contact.clear

  next_x = body.x + body.speed_x * tick_seconds
  if obstacle(next_x, body.y, blocks) is none {
    body.x = next_x
  } else {
    if body.speed_x.abs() > 60.0 { contact = :bump }
    body.speed_x *= -bounce
  }

  next_y = body.y + body.speed_y * tick_seconds
  match obstacle(body.x, next_y, blocks) {
    none if body.comes_down_on(take_off, next_y) => return body.touch_down(take_off.y)
    none => body.y = next_y
    some(rect) if body.speed_y < 0.0 => return body.touch_down(rect.top)
    some(_) => {
      if body.speed_y > 60.0 { contact = :bump }
      body.speed_y *= -bounce
    }
  }

  Motion { body, contact }
}

// What gravity, the air and his hat do to him in a tick.
fn Body.pulled(self) -> Body {
  spin = @spin - (righting * @lean.sin() + spin_drag * @spin) * tick_seconds
  Body {
    ..self,
    speed_x: @speed_x - air_drag * @speed_x * tick_seconds,
    speed_y: @speed_y - (gravity + air_drag * @speed_y) * tick_seconds,
    spin,
    lean: (@lean + spin * tick_seconds + pi).floor_mod(tau) - pi,
    facing: if @speed_x.abs() < turning_speed {
      @facing
    } else if @speed_x > 0.0 {
      :right
    } else {
      :left
    },
  }
}

// Why he would crash if he met the floor now, if he would.
pub fn Body.landing_fault(self) -> Crash? {
  if @lean.abs() > safe_lean { return :too_tilted }
  if -@speed_y > safe_speed { return :too_fast }
  none
}

fn Body.comes_down_on(self, spot: Point, next_y: F64) -> Bool {
  @feet().x == spot.x and next_y < F64(spot.y) + half_height <= @y
}

fn Body.touch_down(self, floor_y: Int) -> Motion {
  spot = Point { x: point_near(@x, @y).x, y: floor_y }
  contact: Contact = if @landing_fault() is some(fault) { :crash(fault) } else { :landing(spot) }
  Motion { body: Body.standing_at(spot, @facing), contact }
}

// Whether this floor holds him up when his feet are at that spot. Any part of his box is enough. A
// landing is rounded to a whole unit, so he can end up a full half_width past the floor's end.
pub fn stands_on(floor: Floor, spot: Point) -> Bool {
  spot.y == floor.y and F64(floor.left) - half_width <= F64(spot.x) <= F64(floor.right) + half_width
}

// Wherever a block stops his fall, he stands on its top. Floats are only exact up to a point, so
// this is about blocks within a million units, which is far outside any kitchen.
pub proof fn stands_on_what_stops_him(body: Body, y: F64, blocks: [Block]) {
  claim if obstacle(body.x, y, blocks) is some(rect)
      and -1_000_000 <= rect.left <= rect.right <= 1_000_000
      and body.touch_down(rect.top).contact is :landing(spot) {
    stands_on(Floor { left: rect.left, right: rect.right, y: rect.top }, spot)
  }

  if obstacle(body.x, y, blocks) is some(rect)
      and -1_000_000 <= rect.left <= rect.right <= 1_000_000 {
    rounding_stays_between(body.x, rect.left, rect.right)
  }
}

proof fn rounding_stays_between(x: F64, left: Int, right: Int) {
  require -1_000_000 <= left <= right <= 1_000_000
  require F64(left) - half_width < x < F64(right) + half_width

  spec whole = x.round().to_int_clamped()
  claim F64(left) - half_width <= F64(whole) <= F64(right) + half_width

  prove F64(left) - half_width == F64(left - 24)
  prove F64(right) + half_width == F64(right + 24)
  prove F64(whole) == x.round()
  prove left - 24 <= whole
  prove whole <= right + 24
}

// The solid block that he would be inside, if his middle were here.
pub fn obstacle(x: F64, y: F64, blocks: [Block]) -> Rect? {
  claim (result is none)
    == every block in blocks { block.material == :laundry or not overlaps(x, y, block.rect) }

  claim if result is some(rect) {
    overlaps(x, y, rect) and blocks.any(block => block.material != :laundry and block.rect == rect)
  }

  for block in blocks {
    rect = block.rect
    if block.material.stops_chef
        and F64(rect.bottom) - half_height < y < F64(rect.top) + half_height
        and F64(rect.left) - half_width < x < F64(rect.right) + half_width {
      return rect
    }
  }

  none
}

spec fn overlaps(x: F64, y: F64, rect: Rect) -> Bool {
  x > F64(rect.left) - half_width
    and x < F64(rect.right) + half_width
    and y > F64(rect.bottom) - half_height
    and y < F64(rect.top) + half_height
}
