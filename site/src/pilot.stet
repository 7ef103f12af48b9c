// An autopilot that has the same two keys as a player. It gives the demonstrations, and it shows
// that every kitchen can be won.
import ./boiler { Ears }
import ./flight { Body, Facing }
import ./shift { Shift }

pub type Step = glare(Facing) | cool_to(psi: Int) | pass(x: Int, y: Int) | land(x: Int, y: Int)

pub type Pilot {
  steps: List<Step>,
  ticks_between_choices: Int,
  ears: Ears = Ears {},
  ticks_in_step: Int = 0,
}

// Like a person, it can only change its mind every so often.
pub fn Pilot.new(steps: List<Step>, ticks_between_choices: Int = 6) -> Pilot {
  Pilot { steps, ticks_between_choices }
}

pub fn Pilot.is_finished(self) -> Bool { @steps.is_empty() }

// Call this once for each tick.
pub fn Pilot.choose_ears(edit self, shift: Shift) -> Ears {
  while @steps.first() is some(step) and is_done(step, shift) {
    _ = @steps.remove(0)
    @ticks_in_step = 0
  }

  step = @steps.first() else return Ears {}
  if @ticks_in_step % @ticks_between_choices == 0 { @ears = ears_for(step, shift) }
  @ticks_in_step += 1
  @ears
}

fn is_done(step: Step, shift: Shift) -> Bool {
  body = shift.body
  match step {
    :glare(_) => shift.pressure == boiler.full
    :cool_to(psi) => boiler.psi(shift.pressure) <= psi
    :pass(x, y) => (F64(x) - body.x).hypot(F64(y) - body.y) < 55.0
    :land(x, y) =>
      shift.stance != :flying and body.feet().y == y and (body.feet().x - x).abs() <= 55
  }
}

fn ears_for(step: Step, shift: Shift) -> Ears {
  body = shift.body
  match step {
    :glare(facing) => if body.facing == facing { Ears {} } else { turning(facing) }
    :cool_to(_) => turning(body.facing)
    _ if shift.stance == :standing => both
    :pass(x, y) => steer(body, F64(x), F64(y))
    :land(x, y) => {
      // It stays above the floor until it's over the spot, and then sinks.
      is_over_spot = (F64(x) - body.x - 0.3 * body.speed_x).abs() < 40.0
      is_above_floor = body.feet().y >= y
      clearance = if is_over_spot and is_above_floor { -40.0 } else { 90.0 }
      steer(body, F64(x), F64(y) + clearance)
    }
  }
}

const both = Ears { left: true, right: true }

fn turning(toward: Facing) -> Ears { Ears { left: toward == :right, right: toward == :left } }

// Leans toward a point with one ear, and keeps to a rate of climb with both.
fn steer(body: Body, x: F64, y: F64) -> Ears {
  // He can't steer with his ears shut, so he sinks slowly until he's nearly over the point.
  fastest_fall = (270.0 - 1.2 * (x - body.x).abs()).clamp(40.0, 240.0)
  climb = (2.4 * (y - body.y)).clamp(-fastest_fall, 260.0)
  drift = (1.7 * (x - body.x)).clamp(-260.0, 260.0)
  push = 2.5 * (drift - body.speed_x) + flight.air_drag * body.speed_x
  wanted_lean = (push / flight.gravity).clamp(-0.65, 0.65)
  error = wanted_lean - (body.lean + 0.22 * body.spin)
  if error.abs() > 0.17 {
    return turning(if error > 0.0 { :right } else { :left })
  }

  if body.speed_y < climb { both } else { Ears {} }
}
