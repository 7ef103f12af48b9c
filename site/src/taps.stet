// A browser only turns a tap into a click if no other finger touched the screen meanwhile, and this
// game is flown with two thumbs. A lone tap is left to the browser, since the page's guard against
// double presses goes by its clicks.
import browser

// Whether two fingers have been down together, since the screen was last clear of them.
var is_crowded = false

// Makes a click of each tap that the browser passes over, for as long as the calling task lasts.
pub fn click_for_crowded_taps() {
  document.on_touchstart(event => @is_crowded = event.touches.size > 1)
  document.on_touchend(event => {
    if not @is_crowded { return }
    for touch in event.changed_touches {
      button = tapped_button(touch) else continue

      // If some browser would send a click of its own, the button still acts only once.
      event.prevent_default()
      click(button)
    }
  })
}

// The button that this finger came down on, unless it has slid off. A pad needs no click.
fn tapped_button(touch: Touch) -> HTMLElement? {
  button = try touch.target.as<Element>()?.closest("button:not(.pad)")
  lifted_from = document.element_from_point(touch.client_x, touch.client_y)
  if button.contains(lifted_from) { button.as<HTMLElement>() } else { none }
}

action click(button: HTMLElement) {
  queue if running

  await button.click()
}
