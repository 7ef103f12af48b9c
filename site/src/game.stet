// The game in progress, and the loop that runs it.
import ./boiler { Jets }
import ./controls
import ./flight { ticks_per_second }
import ./frames { seconds_between }
import ./levels { Level }
import ./pilot { Step }
import ./planner_state
import ./records
import ./saved_records
import ./session { Control, Session }
import ./sound { Speaker }
import ./soundtrack
import ./steam { Steam }

var session = Session()
pub var steam = Steam()

pub live screen = @session.screen
pub live is_assisted = @session.is_assisted
pub live has_begun = @session.has_begun()
pub live level = @session.level
pub live shift = @session.shift
pub live layout = @level.kitchen()
pub live unfixed = @shift.unfixed
pub live gaze = @shift.body.gaze()
pub live in_sight = @shift.in_sight()
pub live is_stranded = @shift.is_stranded()

// A shift that has ended keeps its last jets, and a chef who has boiled over blows for show.
pub live jets = match @shift.stance {
  :standing | :flying => @shift.jets
  :boiled_over => Jets { left: boiler.ear_flow, right: boiler.ear_flow }
  :crashed(_) | :served => Jets {}
}

pub live result = records.result_of(@shift)

pub fn open(chosen: Level) {
  @session.open(chosen)
  @steam = Steam()
  planner_state.reset_for_kitchen(chosen)
}

// The plan is kept, since the player may only want to fly it better.
pub fn start_over() {
  @session.open(@level)
  @steam = Steam()
  planner_state.reset_for_flight()
}

pub fn show_title() {
  open(:bistro)
  @session.hand_to_pilot(:title)
}

pub fn watch(route: List<Step>? = none) {
  Speaker.wake()
  @session.hand_to_pilot(:watching, route: route)
  planner_state.reset_for_demonstration()
}

pub fn stop_watching() {
  @session.stop_watching()
  @steam = Steam()
}

pub fn fly() {
  Speaker.wake()
  @session.fly()
  begin_flying()
}

// Call this before the press is noted, since it forgets any earlier presses.
pub fn take_over(control: Control) {
  if @session.take_over(control) { begin_flying() }
}

fn begin_flying() {
  controls.forget_pending_presses()
  planner_state.reset_for_flight()
}

pub fn pause() { @session.pause() }
pub fn retry_landing() { @session.retry_landing() }
pub fn return_to_repair() { @session.return_to_repair() }

task pause_when_away {
  run while @screen == :flying and @shift.is_running()

  await Window.wait_for(["blur", "visibilitychange"])
  pause()
}

task repeat_title_flight {
  run while @screen == :title and not @shift.is_running()

  await sleep(3s)
  @session.hand_to_pilot(:title)
}

fn tick() {
  event = @session.tick(controls.take_ears())
  if event == :served and not @session.is_assisted {
    saved_records.add_result(@session.level, records.result_of(@session.shift))
  }

  soundtrack.announce(event)
  @steam.tick(@shift.body, @jets)
}

task play {
  run while @screen != :planning

  var last_frame = await Window.next_frame()

  // The rules run in ticks of a fixed length, so that he flies the same on every screen.
  var ticks_due = 0.0
  loop {
    now = await Window.next_frame()
    ticks_due += seconds_between(last_frame, now) * F64(ticks_per_second)
    last_frame = now
    while ticks_due >= 0.5 {
      tick()
      ticks_due -= 1.0
    }
  }
}
