import ./kitchen { Dish, Kitchen }
import ./levels { Level }
import ./shift { Shift }

// Each is its height, and then its two ends.
fn marked(level: Level, dishes: [Dish]) -> List<(Int, Int, Int)> {
  layout = level.kitchen()
  ruined = layout.mistakes.filter(it => dishes.has(it.dish))
  stretches(ruined, layout.blocks).map(it => (it.y, it.left, it.right)).sorted()
}

test marked {
  :bistro, [:cake]        => [(0, 24, 259), (70, 407, 469), (70, 631, 776)]
  :bistro, [:sauce]       => [(360, 24, 49), (360, 211, 353)]
  :bistro, []             => []
  :patisserie, [:souffle] => [(0, 24, 336), (0, 400, 619), (480, 107, 173)]
}

test "the brasserie's low wall is a place to see the soup from, and helps to hide the toast" {
  expect marked(:brasserie, [:soup, :toast, :sauce, :cake]).has((140, 567, 643))
  expect marked(:brasserie, [:toast, :sauce, :cake]).first() == (780, 24, 49)
}

test "the hotel's glass stands at the very end of its floor, so nothing is marked outside it" {
  expect marked(:hotel, [:roast]).filter(it => it.0 == 260) == [(260, 490, 519), (260, 681, 776)]
}

// Where the flight's own rules land him, when he's let go just above each block, all across the
// tower.
fn landings(layout: Kitchen) -> Set<Point> {
  var spots = Set<Point>()
  for block in layout.blocks {
    for x in 0..=kitchen.width {
      body = Body { x: F64(x), y: F64(block.rect.top) + flight.half_height + 0.01 }
      if flight.obstacle(body.x, body.y, layout.blocks) is not none { continue }
      if body.coast(layout.blocks, layout.start).contact is :landing(spot) { spots.add(spot) }
    }
  }

  spots
}

test "whichever dishes are ruined, the marks are just where a landing lets him refuel" {
  set_time_limit(120s)
  layout = Level.all[each(0..5)].kitchen()
  spots = landings(layout)
  for choice in 0..(1 << layout.mistakes.size) {
    var ruined = List<Mistake>()
    for i, mistake in layout.mistakes {
      if (choice >> i) % 2 == 1 { ruined.push(mistake) }
    }

    found = stretches(ruined, layout.blocks)
    var count = 0
    for spot in spots {
      can_refuel = not ruined.any(it => it.mat().has(spot))
        and Shift(Kitchen { ..layout, start: spot, mistakes: ruined }).could_refuel()
      expect found.any(it => it.has(spot)) == can_refuel
      if can_refuel { count += 1 }
    }

    expect found.sum(it => it.right - it.left + 1) == count
  }
}
