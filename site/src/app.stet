import ./controls
import ./hud { Hud }
import ./stage { Stage }

fn hear_key(event: KeyEvent) {
  if event.ctrl or event.meta or event.alt { return }
  if controls.is_ear_key(event.code) {
    event.prevent_default()
    controls.press_key(event.code)
  }
}

view Page() {
  <main class="light" on.keydown={hear_key(event)} on.keyup={controls.release_key(event.code)}>
    <Stage/>
    <Hud/>
  </main>
}
