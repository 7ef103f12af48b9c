// The two ears as buttons, for thumbs. They also remind someone at a keyboard which keys to press.
import icons { Icon }
import ./controls { Side }
import ./game
import ./taps

pub view Pads() {
  // A finger that was lifted while the pads were gone was never reported.
  task forget_old_fingers { controls.release_pads() }

  // Every button beside the pads takes a tap, whatever the other fingers are holding.
  task hear_taps { taps.click_for_crowded_taps() }

  for side in Side.all { <Pad side={side}/> }
}

view Pad(side: Side) {
  live name = if controls.other_if_swapped(side) == :left { "Left ear" } else { "Right ear" }

  // The empty on.pointermove keeps hold of a thumb that slides off the pad.
  <button
    class="pad plain {side.name}"
    aria-label={@name}
    aria-pressed={controls.is_held(side)}
    tabindex="-1"
    on.pointerdown={if event.button == 0 { press(event.id, side) }}
    on.pointermove={}
    on.pointerup={controls.release_pad(event.id)}
    on.pointercancel={controls.release_pad(event.id)}
    on.contextmenu={event.prevent_default()}
  >
    <Icon name={icons.ear}/>
    <span>{@name}</span>
    <small>
      if side == :left { "← or A" } else { "→ or D" }
    </small>
  </button>
}

fn press(pointer: Int, side: Side) {
  game.take_over(:pad)
  controls.press_pad(pointer, side)
}
