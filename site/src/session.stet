// Which kitchen is open, which screen is up, and who is flying. The page's handlers can only reach
// the shift through these methods, so the claims on the type hold whatever they do.
import ./boiler { Ears }
import ./flight
import ./levels { Level }
import ./pilot { Pilot, Step }
import ./routes
import ./shift { Event, Shift }

// The shift stands still while the player is planning, so that's also the pause screen. The
// autopilot flies behind the title, and while the player is watching.
pub type Screen = title | planning | flying | watching

// What an ear was pressed with.
pub type Control = key | pad

pub type Session {
  pub readonly level: Level,
  pub readonly screen: Screen,
  pub readonly shift: Shift,
  // Whether the shift began as a demonstration. It stays true when the player takes over.
  pub readonly is_assisted: Bool,
  pilot: Pilot?,
}
  claim identical(@shift.kitchen, @level.kitchen())
  // There's no autopilot while the shift is the player's.
  claim (@pilot is none) == (@screen is :planning | :flying)
  // Unless the player takes it over, a demonstration gives way to a fresh kitchen.
  claim every pub method except [take_over] {
    if old @is_demonstration() and not @is_demonstration() { @shift.is_fresh(@level.kitchen()) }
  }
  // None of the autopilot's work ever passes for the player's own.
  claim if @is_demonstration() { @is_assisted }
  claim every pub method {
    if old @is_assisted and not @is_assisted { @shift.is_fresh(@level.kitchen()) }
  }
  // Nor does a flight that's all the player's own ever count as assisted.
  claim every pub method {
    if not old @is_assisted and @is_assisted { @is_demonstration() }
  }
  // A flight that looks new is new.
  claim if not @has_begun() { @shift.is_fresh(@level.kitchen()) and not @is_assisted }
  // Once the player has a tick or a retry, only `open` can bring a mistake back or lower a count.
  claim every pub method except [open] {
    if not old @is_demonstration() and (old @shift.ticks > 0 or old @shift.retries > 0) {
      not @is_demonstration() and @level == old @level and @shift.continues(old @shift)
    }
  }

pub fn Session.new() -> Session {
  claim result.screen == :title

  level = Level.bistro
  Session {
    level,
    screen: :title,
    shift: Shift(level.kitchen()),
    is_assisted: true,
    pilot: Pilot(routes.route(level)),
  }
}

pub fn Session.is_demonstration(self) -> Bool { @screen is :title | :watching }

// Whether there's a flight to resume or start over.
pub fn Session.has_begun(self) -> Bool { @shift.ticks > 0 or @shift.retries > 0 or @is_assisted }

// Starts a kitchen from the beginning, which may be the one that's open.
pub fn Session.open(edit self, level: Level) {
  claim @level == level and @screen == :planning and @shift.is_fresh(level.kitchen())
  claim not @is_assisted

  self = Session {
    level,
    screen: :planning,
    shift: Shift(level.kitchen()),
    is_assisted: false,
    pilot: none,
  }
}

// The autopilot starts from the beginning, so it isn't given a shift that the player has begun.
// With no `route`, it flies the kitchen's own.
pub fn Session.hand_to_pilot(edit self, behind: Screen, route: List<Step>? = none) {
  proved require behind is :title | :watching
  claim if not old @is_demonstration() and old @has_begun() { identical(self, old self) }

  if not @is_demonstration() and @has_begun() { return }
  @shift = Shift(@level.kitchen())
  @pilot = Pilot(route else routes.route(@level))
  @is_assisted = true
  @screen = behind
}

// Hands the chef to the player, just as he is. Returns false if this press doesn't take over.
pub fn Session.take_over(edit self, control: Control) -> Bool {
  spec has_had_half_a_second = 2 * old @shift.ticks >= flight.ticks_per_second
  claim result
    == (old @screen == :watching
      and old @shift.is_running()
      and (control == :key or has_had_half_a_second))
  claim if result { @screen == :flying } else { identical(self, old self) }
  claim identical(@shift, old @shift) and @level == old @level

  if @screen != :watching or not @shift.is_running() { return false }

  // A pad may come up just where the second half of a double tap falls.
  if control == :pad and @shift.ticks < flight.ticks_per_second / 2 { return false }
  @pilot = none
  @screen = :flying
  true
}

pub fn Session.stop_watching(edit self) {
  if @screen == :watching { @open(@level) }
}

pub fn Session.fly(edit self) {
  claim identical(@shift, old @shift)

  if @screen == :planning { @screen = :flying }
}

pub fn Session.pause(edit self) {
  claim identical(@shift, old @shift)

  if @screen == :flying { @screen = :planning }
}

pub fn Session.retry_landing(edit self) {
  claim @shift.is_back_at(old @shift.last_landing) and @shift.retries == old @shift.retries + 1

  @shift.retry_landing()
}

pub fn Session.return_to_repair(edit self) {
  claim @shift.is_back_at(old @shift.last_repair) and @shift.retries == old @shift.retries + 1

  @shift.return_to_repair()
}

// `held` is the ears that the player is holding open.
pub fn Session.tick(edit self, held: Ears) -> Event {
  claim @screen == old @screen and @level == old @level

  // The clock stops for a pause. In the player's flight it runs, and only the player steers.
  claim if @screen == :planning { identical(@shift, old @shift) and result == :nothing }
  claim if @screen == :flying and old @shift.is_running() {
    @shift.ticks == old @shift.ticks + 1
      and @shift.jets == boiler.release(old @shift.pressure, held)
  }

  claim @shift.retries == old @shift.retries
  claim (result == :served) == (@shift.stance == :served and old @shift.stance != :served)

  if @screen == :planning { return :nothing }
  @shift.tick(if edit @pilot is some(pilot) { pilot.choose_ears(@shift) } else { held })
}
