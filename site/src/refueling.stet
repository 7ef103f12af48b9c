// Where he can stop to refuel, while certain dishes are ruined.
import ./flight { Body, Facing }
import ./geometry { Point }
import ./kitchen { Block, Floor, Mistake }

// Some of him is over the top of something solid. He's 48 units wide.
spec fn holds_up(block: Block, spot: Point) -> Bool {
  block.material != :laundry
    and spot.y == block.rect.top
    and block.rect.left - 24 < spot.x < block.rect.right + 24
}

// How far past the end of a floor his middle can come down, with some of him still over it.
const overhang = flight.half_width.to_int_clamped() - 1

// Each stretch is a range of his middle.
pub fn stretches(ruined: [Mistake], blocks: [Block]) -> List<Floor> {
  claim every spot: Point {
    result.any(it => it.has(spot))
      == (blocks.any(it => holds_up(it, spot)) and can_glare_from(spot, ruined, blocks))
  }

  var found = List<Floor>()
  for done, block in blocks {
    invariant every spot: Point {
      found.any(it => it.has(spot))
        == (blocks[..done].any(it => holds_up(it, spot)) and can_glare_from(spot, ruined, blocks))
    }

    if not block.material.stops_chef { continue }
    for x in block.rect.left - overhang..=block.rect.right + overhang {
      invariant every spot: Point {
        is_tried =
          blocks[..done].any(it => holds_up(it, spot)) or (holds_up(block, spot) and spot.x < x)
        found.any(it => it.has(spot)) == (is_tried and can_glare_from(spot, ruined, blocks))
      }

      here = Point { x, y: block.rect.top }
      if can_glare_from(here, ruined, blocks) { mark(edit found, here) }
    }
  }

  found
}

fn can_glare_from(spot: Point, ruined: [Mistake], blocks: [Block]) -> Bool {
  spec body = Body.standing_at(spot, :left)
  spec has_room = flight.obstacle(body.x, body.y, blocks) is none
  spec saves_a_dish = any mistake in ruined { mistake.mat().has(spot) }
  spec sees_a_dish = any facing: Facing {
    ruined.any(it => Body.standing_at(spot, facing).gaze().sees(it, blocks))
  }

  claim result == (has_room and not saves_a_dish and sees_a_dish)

  flight.obstacle(F64(spot.x), F64(spot.y) + flight.half_height, blocks) is none
    and not ruined.any(it => it.mat().has(spot))
    and Facing.all.any(facing => Body.standing_at(spot, facing).gaze().anger(ruined, blocks) > 0)
}

fn mark(edit found: List<Floor>, added: Point) {
  claim every spot: Point {
    found.any(it => it.has(spot)) == (spot == added or (old found).any(it => it.has(spot)))
  }

  if found.last() is some(last)
      and last.y == added.y
      and last.left <= last.right
      and last.right == added.x - 1 {
    found[found.size - 1].right = added.x
  } else {
    found.push(Floor { left: added.x, right: added.x, y: added.y })
  }
}
