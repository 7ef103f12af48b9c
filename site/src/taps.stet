// A browser only turns a tap into a click if no other finger touched the screen meanwhile, and this
// game is flown with two thumbs. A lone tap is left to the browser, since the page's guard against
// double presses goes by its clicks.
import browser

// Whether two fingers have been down together, since the screen was last clear of them.
var is_crowded = false

// A pad needs no click.
const buttons = "button:not(.pad)"

// Makes a click of each tap that the browser passes over, for as long as the calling task lasts.
pub fn click_for_crowded_taps() {
  document.on_touchstart(event => @is_crowded = event.touches.size > 1)
  document.on_touchend(event => {
    if not @is_crowded { return }
    for touch in event.changed_touches {
      index = tapped_button(touch) else continue

      // If some browser would send a click of its own, the button still acts only once.
      event.prevent_default()
      Window.click_match(buttons, index)
    }
  })
}

// Which of the buttons this finger came down on, unless it has slid off.
fn tapped_button(touch: Touch) -> Int? {
  came_down_on = touch.target.as<Element>()
  lifted_from = document.element_from_point(touch.client_x, touch.client_y)
  document.query_selector_all(buttons)
    .find_where(it => it.contains(came_down_on) and it.contains(lifted_from))
}
