// Has the autopilot fly some steps all at once, with nothing drawn, and says how that went.
import ./boiler
import ./flight
import ./pilot { Pilot, Step }
import ./shift { Shift }

pub type Trip = arrived | ran_dry | went_astray

// With a mistake in sight, an autopilot that's stuck could hover for ever. This is just enough for
// the slowest trip to any perch, and directions.tests fails if a kitchen needs more.
const longest_trip = 30 * flight.ticks_per_second

// Flies until the steps are done, the shift is over, or he's on the ground with no steam.
pub fn follow(edit shift: Shift, steps: List<Step>) -> Trip {
  var pilot = Pilot(steps), has_run_dry = false
  for _ in 0..longest_trip {
    if shift.stance is :crashed(_) { break }
    ears = pilot.choose_ears(shift)
    if pilot.is_finished() or shift.stance is :served | :boiled_over { return :arrived }
    if shift.pressure < 2 * boiler.ear_flow { has_run_dry = true }
    if shift.stance == :standing and shift.pressure == 0 { break }
    _ = shift.tick(ears)
  }

  if has_run_dry { :ran_dry } else { :went_astray }
}
