test "puffs come from the open ear alone, and clear away once it's shut" {
  var steam = Steam()
  body = Body { x: 400.0, y: 400.0 }
  for _ in 0..1000 { steam.tick(body, Jets { left: 8 }) }
  expect steam.puffs.size == 21 and steam.puffs.all(puff => puff.x < 400.0 and puff.y < 400.0)
  for _ in 0..84 { steam.tick(body, Jets {}) }
  expect steam.puffs.is_empty()
}
