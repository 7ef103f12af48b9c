import ./flight { Body, Facing }
import ./levels { Level }

// A ray from a point inside a polygon crosses its edges an odd number of times.
fn is_inside(corners: [Offset], x: F64, y: F64) -> Bool {
  var crossings = 0
  for i, a in corners {
    b = corners[(i + 1) % corners.size]
    if (a.y > y) != (b.y > y) and x < a.x + (y - a.y) / (b.y - a.y) * (b.x - a.x) { crossings += 1 }
  }

  crossings % 2 == 1
}

test "all over every kitchen, the beam is drawn over just the dishes that he sees" {
  layout = Level.all[each(0..5)].kitchen()
  facing = each(Facing.left, Facing.right)
  var seen = 0
  for x in 31..780 by 83 {
    for y in 41..layout.height by 97 {
      if flight.obstacle(F64(x), F64(y), layout.blocks) is not none { continue }
      for lean in [0.0, 0.5, -2.0] {
        gaze = Body { x: F64(x), y: F64(y), lean, facing }.gaze()
        corners = outline(gaze, layout.blocks)
        for mistake in layout.mistakes {
          (dx, dy) = (F64(mistake.center().x - x), F64(mistake.center().y - y))
          is_seen = gaze.sees(mistake, layout.blocks)
          if is_seen { seen += 1 }

          // A dish that's right on the beam's edge could be drawn on either side of it.
          around = [(0.0, 0.0), (0.5, 0.0), (-0.5, 0.0), (0.0, 0.5), (0.0, -0.5)]
          expect around.any(((a, b)) => is_inside(corners, dx + a, dy + b) == is_seen)
        }
      }
    }
  }

  expect seen > 0
}
