import ./controls
import ./game
import ./hud { Hud }
import ./outcome { Outcome }
import ./pads { Pads }
import ./planner { Planner }
import ./sound { Speaker, WebAudio }
import ./stage { Stage }
import ./title { Title }

with Speaker = WebAudio {}

fn hear_key(event: KeyEvent) {
  if event.ctrl or event.meta or event.alt { return }
  if controls.is_ear_key(event.code) {
    // A key that's pressed during a pause counts, so he can resume with his ears already open.
    controls.press_key(event.code)
    if game.screen == :flying { event.prevent_default() }
  } else if not event.repeat {
    match (game.screen, event.key.lower_ascii()) {
      (:flying, "r") => game.retry_landing()
      (:flying, "p" | "escape") => game.pause()
      (:planning, "p") => game.fly()
      (:watching, "escape") => game.stop_watching()
      else => return
    }
  }
}

view Page() {
  <main
    class="light {game.screen.name}"
    on.keydown={hear_key(event)}
    on.keyup={controls.release_key(event.code)}
  >
    <Stage/>
    match game.screen {
      :title => <Title/>
      :planning => <Planner/>
      :flying | :watching => {
        <Hud/>
        if game.screen == :flying { <Pads/> }
        <Outcome/>
      }
    }
  </main>
}
