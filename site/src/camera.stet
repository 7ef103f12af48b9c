// The part of the tower that's on the screen.
import ./flight { Body }
import ./kitchen { Kitchen }

const flying_span = 880.0
const side_margin = 50.0

// `y` is the height of the picture's middle, and `span` is how much of the tower's height it shows.
pub data Camera { y: F64, span: F64 }

// It looks a little ahead of him, and stops short of showing much of the ground or the sky.
pub fn Camera.following(body: Body, layout: Kitchen) -> Camera {
  lowest = flying_span / 2.0 - 110.0
  highest = F64(layout.height) - flying_span / 2.0 + 170.0
  Camera { y: (body.y + 70.0 + 0.35 * body.speed_y).clamp(lowest, highest), span: flying_span }
}

pub fn Camera.showing_all_of(layout: Kitchen) -> Camera {
  Camera { y: F64(layout.height) / 2.0 + 85.0, span: F64(layout.height) + 380.0 }
}

// How much to enlarge a label, so that it stays readable as the camera draws back.
pub fn Camera.label_scale(self) -> F64 { (@span / flying_span).round_to(2) }

pub fn Camera.eased_toward(self, target: Camera, seconds: F64) -> Camera {
  share = 1.0 - (-5.0 * seconds).exp()
  Camera { y: @y + (target.y - @y) * share, span: @span + (target.span - @span) * share }
}

// SVG's y runs down the screen, so the drawings negate every height.
pub fn Camera.view_box(self) -> Text {
  top = -@y - @span / 2.0
  "{-side_margin} {top.to_fixed(1)} {F64(kitchen.width) + 2.0 * side_margin} {@span.to_fixed(1)}"
}
