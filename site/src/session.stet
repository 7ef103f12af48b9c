// Which kitchen is open, which screen is up, and who is flying. The page's handlers can only reach
// the shift through these methods, so the claims on the type hold whatever they do.
import ./boiler { Ears }
import ./levels { Level }
import ./pilot { Pilot, Step }
import ./routes
import ./shift { Event, Shift }

// The shift stands still while the player is planning, so that's also the pause screen. The
// autopilot flies behind the title, and while the player is watching.
pub type Screen = title | planning | flying | watching

pub type Session {
  pub readonly level: Level,
  pub readonly screen: Screen,
  pub readonly shift: Shift,
  pilot: Pilot?,
}
  claim identical(@shift.kitchen, @level.kitchen())
  // There's no autopilot while the shift is the player's.
  claim (@pilot is none) == (@screen is :planning | :flying)
  // The player never takes over a demonstration, and always gets a fresh kitchen after one.
  claim every pub method {
    if old @is_demonstration() and not @is_demonstration() { @shift.is_fresh(@level.kitchen()) }
  }
  // Once the player's clock has started, only `open` can bring a mistake back or lower a count.
  claim every pub method except [open] {
    if not old @is_demonstration() and old @shift.ticks > 0 {
      not @is_demonstration() and @level == old @level and @shift.continues(old @shift)
    }
  }

pub fn Session.new() -> Session {
  claim result.screen == :title

  level = Level.bistro
  Session {
    level,
    screen: :title,
    shift: Shift(level.kitchen()),
    pilot: Pilot(routes.route(level)),
  }
}

pub fn Session.is_demonstration(self) -> Bool { @screen is :title | :watching }

// Starts a kitchen from the beginning, which may be the one that's open.
pub fn Session.open(edit self, level: Level) {
  claim @level == level and @screen == :planning and @shift.is_fresh(level.kitchen())

  self = Session { level, screen: :planning, shift: Shift(level.kitchen()), pilot: none }
}

// The autopilot starts from the beginning, so it isn't given a shift that the player has begun.
// With no `route`, it flies the kitchen's own.
pub fn Session.hand_to_pilot(edit self, behind: Screen, route: List<Step>? = none) {
  proved require behind is :title | :watching
  claim if not old @is_demonstration() and old @shift.ticks > 0 { identical(self, old self) }

  if not @is_demonstration() and @shift.ticks > 0 { return }
  @shift = Shift(@level.kitchen())
  @pilot = Pilot(route else routes.route(@level))
  @screen = behind
}

pub fn Session.stop_watching(edit self) {
  if @screen == :watching { @open(@level) }
}

pub fn Session.fly(edit self) {
  claim identical(@shift, old @shift)

  if @screen == :planning { @screen = :flying }
}

pub fn Session.pause(edit self) {
  claim identical(@shift, old @shift)

  if @screen == :flying { @screen = :planning }
}

pub fn Session.retry_landing(edit self) {
  claim @shift.is_back_at(old @shift.last_landing) and @shift.retries == old @shift.retries + 1

  @shift.retry_landing()
}

pub fn Session.return_to_repair(edit self) {
  claim @shift.is_back_at(old @shift.last_repair) and @shift.retries == old @shift.retries + 1

  @shift.return_to_repair()
}

// `held` is the ears that the player is holding open.
pub fn Session.tick(edit self, held: Ears) -> Event {
  claim @screen == old @screen and @level == old @level

  // The clock stops for a pause. In the player's flight it runs, and only the player steers.
  claim if @screen == :planning { identical(@shift, old @shift) and result == :nothing }
  claim if @screen == :flying and old @shift.is_running() {
    @shift.ticks == old @shift.ticks + 1
      and @shift.jets == boiler.release(old @shift.pressure, held)
  }

  claim @shift.retries == old @shift.retries
  claim (result == :served) == (@shift.stance == :served and old @shift.stance != :served)

  if @screen == :planning { return :nothing }
  @shift.tick(if edit @pilot is some(pilot) { pilot.choose_ears(@shift) } else { held })
}
