import ./controls
import ./game
import ./hud { Hud }
import ./outcome { Outcome }
import ./stage { Stage }

fn hear_key(event: KeyEvent) {
  if event.ctrl or event.meta or event.alt { return }
  if controls.is_ear_key(event.code) {
    event.prevent_default()
    controls.press_key(event.code)
  } else if event.key.lower_ascii() == "r" and not event.repeat {
    game.retry_landing()
  }
}

view Page() {
  <main class="light" on.keydown={hear_key(event)} on.keyup={controls.release_key(event.code)}>
    <Stage/>
    <Hud/>
    <Outcome/>
  </main>
}
