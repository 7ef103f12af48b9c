// The game in progress, and the loop that runs it.
import extra/sortable
import ./boiler { Jets }
import ./controls
import ./flight { ticks_per_second }
import ./frames { seconds_between }
import ./kitchen { Dish, Mistake }
import ./levels { Level }
import ./pilot { Pilot }
import ./records
import ./routes
import ./saved
import ./shift { Shift }
import ./sound { Speaker }
import ./soundtrack
import ./steam { Steam }

// The shift stands still while the player is planning, so that's also the pause screen. The
// autopilot flies behind the title, and while the player is watching.
pub type Screen = title | planning | flying | watching

pub var screen = Screen.title
pub var level = Level.bistro
pub var shift = Shift(@level.kitchen())
pub var steam = Steam()
pub var plan: List<Mistake> = @shift.unfixed
var pilot = Pilot(routes.route(@level))

// The dish whose ticket is under the pointer.
pub var spotlight: Dish? = none

pub live layout = @level.kitchen()
pub live unfixed = @shift.unfixed
pub live gaze = @shift.body.gaze()
pub live in_sight = @shift.in_sight()
pub live is_stranded = @shift.is_stranded()

// A shift that has ended keeps its last jets, and a chef who has boiled over blows for show.
pub live jets = match @shift.stance {
  :standing | :flying => @shift.jets
  :boiled_over => Jets { left: boiler.ear_flow, right: boiler.ear_flow }
  :crashed(_) | :served => Jets {}
}

pub live result = records.result_of(@shift)

pub fn open(chosen: Level) {
  @level = chosen
  @plan = @layout.mistakes
  start_over()
}

pub fn show_title() {
  open(:bistro)
  hand_to_pilot(:title)
}

pub fn watch() {
  Speaker.wake()
  hand_to_pilot(:watching)
}

fn hand_to_pilot(behind: Screen) {
  @shift = Shift(@layout)
  @pilot = Pilot(routes.route(@level))
  @screen = behind
}

pub fn fly() {
  Speaker.wake()
  @screen = :flying
  @spotlight = none
}

pub fn pause() { @screen = :planning }
pub fn retry_landing() { @shift.retry_landing() }
pub fn return_to_repair() { @shift.return_to_repair() }

// The plan is kept, since the player may only want to fly it better.
pub fn start_over() {
  @shift = Shift(@layout)
  @steam = Steam()
  @spotlight = none
  @screen = :planning
}

pub fn reorder_plan(move: sortable.Move<Dish>) { move.apply(edit @plan, mistake => mistake.dish) }
pub fn spotlight_on(dish: Dish?) { @spotlight = dish }

pub fn label_in_plan(mistake: Mistake) -> Text {
  if @unfixed.has(mistake) and @plan.find(mistake) is some(index) { "{index + 1}" } else { "✓" }
}

task pause_when_away {
  run while @screen == :flying and @shift.is_running()

  await Window.wait_for(["blur", "visibilitychange"])
  pause()
}

task repeat_title_flight {
  run while @screen == :title and not @shift.is_running()

  await sleep(3s)
  hand_to_pilot(:title)
}

fn tick() {
  is_player = @screen == :flying
  event = @shift.tick(if is_player { controls.ears } else { @pilot.choose_ears(@shift) })
  if is_player and event == :served { saved.add_result(@level, @result) }
  soundtrack.announce(event)
  @steam.tick(@shift.body, @jets)
}

task play {
  run while @screen != :planning

  var last_frame = await Window.next_frame()

  // The rules run in ticks of a fixed length, so that he flies the same on every screen.
  var ticks_due = 0.0
  loop {
    now = await Window.next_frame()
    ticks_due += seconds_between(last_frame, now) * F64(ticks_per_second)
    last_frame = now
    while ticks_due >= 0.5 {
      tick()
      ticks_due -= 1.0
    }
  }
}
