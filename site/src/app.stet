import ./controls
import ./game
import ./hud { Hud }
import ./outcome { Outcome }
import ./pads { Pads }
import ./pilot { Pilot }
import ./planner { Planner }
import ./records { Records }
import ./restart
import ./saved_plans
import ./saved_records
import ./saved_settings
import ./session { Session }
import ./sound { Speaker, WebAudio }
import ./stage { Stage }
import ./taps
import ./title { Title }
import ./trial

with Speaker = WebAudio {}

// These claims cover every handler and task on the page, including any that's added later.

// A result is only saved for a tick in which the player served dinner unassisted, so a
// demonstration earns no stars, even if it's taken over. What's saved is that flight's result,
// under that flight's kitchen.
claim before saved_records.add_result(level, flown) {
  any Session.tick(ticked, _) returned :served {
    ticked.screen == :flying
      and not ticked.is_assisted
      and level == ticked.level
      and flown == records.result_of(ticked.shift)
  }
}

// A test only reads the player's shift, and all that comes back from it is a verdict.
claim never uses Pilot.choose_ears except [Session.tick, trial.try_plan]

claim never uses Records.add except [saved_records.add_result]

claim never uses Storage.set except [
  saved_records.add_result,
  saved_settings.set_sound,
  saved_settings.set_swapped,
  saved_plans.keep,
]

// No key, pad, timer or other button starts the player's kitchen over. Title and Success are only
// shown when there's no flight to lose, and stop_watching only ends a demonstration.
claim never uses Session.open except [
  restart.StartOver,
  restart.LeaveKitchen,
  Title,
  outcome.Success,
  Session.stop_watching,
]

claim never uses Session.new except [game.session]

// Nothing in the planner moves him or costs a retry, so a plan is free to look at, test and watch.
claim never uses Session.tick except [game.play]
claim never uses Session.retry_landing except [hear_key, Hud, Outcome]
claim never uses Session.return_to_repair except [Outcome]

// No timer or other button takes the chef from the autopilot.
claim never uses Session.take_over except [hear_key, Pads]

// A click can do whatever its button can, so only a finger's tap is made into one.
claim never uses Window.click_match except [taps.click_for_crowded_taps]

fn hear_key(event: KeyEvent) {
  if event.ctrl or event.meta or event.alt { return }
  if controls.is_ear_key(event.code) {
    if controls.is_new_press(event) { game.take_over(:key) }

    // A key that's pressed during a pause counts, so he can resume with his ears already open.
    controls.press_key(event.code)
    if game.screen == :flying { event.prevent_default() }
  } else if not event.repeat {
    match (game.screen, controls.name_of_key(event)) {
      (:flying, "r") => game.retry_landing()
      (:flying, "p" | "escape") => game.pause()
      (:planning, "p") => game.fly()
      (:watching, "escape") => game.stop_watching()
      else => return
    }
  }
}

view Page() {
  <main
    class="light {game.screen.name}"
    on.keydown={hear_key(event)}
    on.keyup={controls.release_key(event.code)}
  >
    <Stage/>
    match game.screen {
      :title => <Title/>
      :planning => <Planner/>
      :flying | :watching => {
        <Hud/>
        <Pads/>
        <Outcome/>
      }
    }
  </main>
}
