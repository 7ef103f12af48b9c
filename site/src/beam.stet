// The shape of everything that a gaze takes in. This is only for drawing, since sight.stet decides
// what he sees.
import math { pi, tau }
import ./geometry { Rect }
import ./kitchen { Block }
import ./sight { Gaze }

const half_angle = pi / 4.0
const longest_ray = 4000.0

// A ray is sent this far to each side of a corner, so that one stops there and one goes past.
const nudge = 0.0002

// A place measured from the eye, with y running up.
pub data Offset { x: F64, y: F64 }

// The corners of the lit area, in order, beginning at the eye.
pub fn outline(gaze: Gaze, blocks: [Block]) -> List<Offset> {
  walls = blocks.filter(it => it.material.stops_sight).map(it => seen_from(gaze, it.rect))
  middle = F64(gaze.direction.y).atan2(F64(gaze.direction.x))
  var corners: List<Offset> = [Offset { x: 0.0, y: 0.0 }]
  for turn in turns_to_try(middle, walls) {
    (dx, dy) = ((middle + turn).cos(), (middle + turn).sin())
    var length = longest_ray
    for wall in walls { length = min(length, distance_to(wall, dx, dy)) }
    corners.push(Offset { x: dx * length, y: dy * length })
  }

  corners
}

pub fn svg_points(corners: [Offset]) -> Text {
  corners.map(it => "{it.x.round()},{-it.y.round()}").join(" ")
}

fn seen_from(gaze: Gaze, rect: Rect) -> Rect {
  (x, y) = (gaze.eye.x, gaze.eye.y)
  Rect { left: rect.left - x, right: rect.right - x, bottom: rect.bottom - y, top: rect.top - y }
}

// The outline can only bend at the edges of the view and at the walls' corners.
fn turns_to_try(middle: F64, walls: [Rect]) -> List<F64> {
  var turns: List<F64> = [-half_angle, 0.0, half_angle]
  for wall in walls {
    for x in [wall.left, wall.right] {
      for y in [wall.bottom, wall.top] {
        turn = (F64(y).atan2(F64(x)) - middle + pi).floor_mod(tau) - pi
        if turn.abs() < half_angle - nudge { turns.extend([turn - nudge, turn + nudge]) }
      }
    }
  }

  turns.sort_with((a, b) => a < b)
  turns
}

// How far a ray from the origin goes before it's in the wall.
fn distance_to(wall: Rect, dx: F64, dy: F64) -> F64 {
  (enters_x, leaves_x) = stretch_between(wall.left, wall.right, dx)
  (enters_y, leaves_y) = stretch_between(wall.bottom, wall.top, dy)
  enters = max(max(enters_x, enters_y), 0.0)
  if enters <= min(leaves_x, leaves_y) { enters } else { longest_ray }
}

// The stretch of a ray that's between two lines, along one axis.
fn stretch_between(low: Int, high: Int, rate: F64) -> (F64, F64) {
  if rate == 0.0 {
    return if low <= 0 <= high { (0.0, longest_ray) } else { (longest_ray, 0.0) }
  }

  (a, b) = (F64(low) / rate, F64(high) / rate)
  (min(a, b), max(a, b))
}
