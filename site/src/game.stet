// The game in progress, and the loop that runs it.
import ./camera { Camera }
import ./controls
import ./flight { ticks_per_second }
import ./levels { Level }
import ./shift { Shift }

pub var level = Level.bistro
pub var shift = Shift(@level.kitchen())
pub var camera = Camera.following(@shift.body, @shift.kitchen)

pub live layout = @level.kitchen()
pub live unfixed = @shift.unfixed
pub live gaze = @shift.body.gaze()
pub live in_sight = @shift.in_sight()
pub live is_stranded = @shift.is_stranded()

pub fn retry_landing() { @shift.retry_landing() }
pub fn return_to_repair() { @shift.return_to_repair() }
pub fn start_over() { @shift = Shift(@layout) }

task play {
  var last_frame = await Window.next_frame()

  // The rules run in ticks of a fixed length, so that he flies the same on every screen.
  var ticks_due = 0.0
  loop {
    now = await Window.next_frame()

    // A hidden tab gets no frames, so a long gap counts as a short one.
    seconds = min(now - last_frame, 100.0) / 1000.0
    last_frame = now
    ticks_due += seconds * F64(ticks_per_second)
    while ticks_due >= 0.5 {
      _ = @shift.tick(controls.ears)
      ticks_due -= 1.0
    }

    @camera = @camera.eased_toward(Camera.following(@shift.body, @layout), seconds)
  }
}
