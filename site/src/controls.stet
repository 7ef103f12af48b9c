// Which ears the player is holding open.
import ./boiler { Ears }

// These are physical keys, so A and D are in the same place on any layout.
const left_keys: List<Text> = ["ArrowLeft", "KeyA"]
const right_keys: List<Text> = ["ArrowRight", "KeyD"]

var held_keys = Set<Text>()

pub live ears = Ears {
  left: left_keys.any(code => @held_keys.has(code)),
  right: right_keys.any(code => @held_keys.has(code)),
}

pub fn is_ear_key(code: Str) -> Bool { left_keys.has(code) or right_keys.has(code) }
pub fn press_key(code: Str) { @held_keys.add(code) }
pub fn release_key(code: Str) { @held_keys.swap_remove(code) }

// A key that's let go in another window is never reported.
task release_on_blur {
  loop {
    await Window.wait_for(["blur", "visibilitychange"])
    @held_keys = Set<Text>()
  }
}
