import ./kitchen { Material }

const both = Jets { left: 8, right: 8 }

fn block(material: Material, left: Int, right: Int, bottom: Int, top: Int) -> Block {
  Block { material, rect: Rect { left, right, bottom, top } }
}

const ground: List<Block> = [block(:brick, -9000, 9000, -40, 0)]

// Each of these flights is taken to have begun here, on the ground.
const take_off = Point { x: 0, y: 0 }

// Flies for that many ticks, or until he touches something.
fn fly(start: Body, jets: Jets, ticks: Int, blocks: [Block]) -> Motion {
  var motion = Motion { body: start, contact: :clear }
  for _ in 0..ticks {
    motion = motion.body.pushed_by(jets).coast(blocks, take_off)
    if motion.contact != :clear { break }
  }

  motion
}

test "both ears lift him straight up, and one alone can't lift him off" {
  body = fly(Body { x: 0.0, y: 36.0 }, both, 120, ground).body
  expect body.y > 150.0 and body.x == 0.0 and body.lean == 0.0
  expect lifts_off(both) and not lifts_off(Jets { left: 8 })
}

test "one ear spins him away from itself, and he looks where he's going" {
  rightward = fly(Body { x: 0.0, y: 900.0, facing: :left }, Jets { left: 8 }, 80, []).body
  expect rightward.lean > 0.5 and rightward.x > 10.0 and rightward.facing == :right
  expect rightward.gaze().direction.x > 0 and rightward.gaze().direction.y < 0

  leftward = fly(Body { x: 0.0, y: 900.0 }, Jets { right: 8 }, 80, []).body
  expect leftward.lean < -0.5 and leftward.x < -10.0 and leftward.facing == :left
  expect leftward.gaze().direction.x < 0 and leftward.gaze().direction.y < 0
}

test "at any lean, his view runs 45 degrees to each side of where his nose points" {
  for facing in Facing.all {
    for lean in -180..180 by 5 {
      gaze = Body { x: 300.0, y: 500.0, lean: F64(lean) * pi / 180.0, facing }.gaze()
      expect gaze.eye == Point { x: 300, y: 500 }

      // Like the lean, these bearings are in degrees clockwise from straight up.
      nose = lean + if facing == :right { 90 } else { -90 }
      for off in [-135, -90, -46, -44, 0, 44, 46, 90, 135, 180] {
        angle = F64(nose + off) * pi / 180.0
        target = point_near(300.0 + 700.0 * angle.sin(), 500.0 + 700.0 * angle.cos())
        expect gaze.faces(target) == (off.abs() < 45)
      }
    }
  }
}

test "left alone, he rights himself" {
  expect fly(Body { x: 0.0, y: 0.0, lean: 2.0 }, Jets {}, 360, []).body.lean.abs() < 0.1
}

test "a short drop is a landing, and a long or a crooked one is a crash" {
  expect fly(Body { x: 7.0, y: 150.0 }, Jets {}, 999, ground).contact
    == :landing(Point { x: 7, y: 0 })
  expect fly(Body { x: 7.0, y: 500.0 }, Jets {}, 999, ground).contact == :crash(:too_fast)
  expect fly(Body { x: 7.0, y: 38.0, lean: 1.5 }, Jets {}, 999, ground).contact
    == :crash(:too_tilted)
}

test "he may land at up to 310 units a second, and lean up to 0.8 radians either way" {
  expect Body { x: 0.0, y: 36.0, speed_y: -310.0, lean: each(-0.8, 0.8) }.landing_fault() is none
  expect Body { x: 0.0, y: 36.0, speed_y: -310.1 }.landing_fault() == :too_fast
  expect Body { x: 0.0, y: 36.0, lean: each(-0.81, 0.81) }.landing_fault() == :too_tilted
}

test "he bounces off anything but laundry" (material: Material) {
  motion =
    fly(Body { x: 0.0, y: 900.0, speed_x: 400.0 }, Jets {}, 60, [block(material, 60, 70, 0, 2000)])
  expect (motion.contact == :bump) == (material != :laundry)
  expect (motion.body.x > 70.0) == (material == :laundry)
}

test "a ceiling is a bump and never a landing" {
  motion = fly(Body { x: 0.0, y: 36.0 }, both, 999, [block(:counter, -50, 50, 200, 220)])
  expect motion.contact == :bump and motion.body.speed_y < 0.0
}

test "however he's flown, he stays in the room and out of its shelf" (moves: List<(Jets, u8)>) {
  room = [
    block(:brick, -40, 440, -40, 0),
    block(:brick, -40, 440, 600, 640),
    block(:brick, -40, 0, 0, 600),
    block(:glass, 400, 410, 0, 600),
    block(:counter, 150, 250, 200, 210),
  ]
  var last_landing = Point { x: 100, y: 0 }
  var body = Body.standing_at(last_landing, :right)
  for (jets, ticks) in moves {
    for _ in 0..Int(ticks) {
      motion = body.pushed_by(jets).coast(room, last_landing)
      body = motion.body
      if motion.contact is :landing(spot) { last_landing = spot }
      expect 24.0 <= body.x <= 376.0 and 36.0 <= body.y <= 564.0
      expect not (126.0 < body.x < 274.0 and 164.0 < body.y < 246.0)
    }
  }
}
