// Which ears the player is holding open.
import ./boiler { Ears }
import ./saved_settings

pub type Side = left | right

// These are physical keys, so A and D are in the same place on any layout.
table side_of_key(code: Str) -> Side? {
  "ArrowLeft" or "KeyA"  => :left
  "ArrowRight" or "KeyD" => :right
  else                   => none
}

// The name by which a key is known as a command, such as "r" or "escape". A key that types another
// alphabet is also marked with the Latin letter that QWERTY has there, so it goes by that.
pub fn name_of_key(event: KeyEvent) -> Text {
  if not event.key.chars.all(is_latin) and event.code.strip_prefix("Key") is some(letter) {
    return letter.lower_ascii()
  }

  event.key.lower_ascii()
}

// In Unicode, Greek is the first of the other alphabets.
fn is_latin(char: Char) -> Bool { char < '\u{370}' }

var held_keys = Set<Text>()

// The pad that each finger or mouse is pressing, by the pointer's id.
var pointers = Map<Int, Side>()

// The sides that have been pressed since the last tick. A short press may be over by the next.
var pending_presses = Set<Side>()

// Call this once for each tick. Every press opens its ear for at least one.
pub fn take_ears() -> Ears {
  ears = Ears { left: is_open(:left), right: is_open(:right) }
  forget_pending_presses()
  ears
}

fn is_open(ear: Side) -> Bool {
  side = other_if_swapped(ear)
  is_held(side) or @pending_presses.has(side)
}

pub fn forget_pending_presses() {
  if not @pending_presses.is_empty() { @pending_presses = Set<Side>() }
}

// The left ear pushes him to the right. Some players would rather press the way they want to go.
pub fn other_if_swapped(side: Side) -> Side {
  if not saved_settings.current.swaps_ears { return side }
  if side == :left { :right } else { :left }
}

pub fn is_held(side: Side) -> Bool {
  @held_keys.any(code => side_of_key(code) == side) or @pointers.any((_, pad) => pad == side)
}

pub fn is_ear_key(code: Str) -> Bool { side_of_key(code) is not none }

// A key can be down without being in `held_keys`, if it was pressed in another window.
pub fn is_new_press(event: KeyEvent) -> Bool { not event.repeat and not @held_keys.has(event.code) }

pub fn press_key(code: Str) {
  // A key that's held down repeats, which isn't another press.
  if not @held_keys.has(code) and side_of_key(code) is some(side) { @pending_presses.add(side) }
  @held_keys.add(code)
}

pub fn release_key(code: Str) { @held_keys.swap_remove(code) }

pub fn press_pad(pointer: Int, side: Side) {
  @pointers[pointer] = side
  @pending_presses.add(side)
}

pub fn release_pad(pointer: Int) { _ = @pointers.swap_remove(pointer) }
pub fn release_pads() { @pointers = Map() }

// A key that's let go in another window is never reported.
task release_on_blur {
  loop {
    await Window.wait_for(["blur", "visibilitychange"])
    @held_keys = Set<Text>()
    release_pads()
  }
}
