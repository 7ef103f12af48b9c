import ./orders { Order, winning_orders }

// The orders that it finds a whole route for. Those that begin alike share their first legs.
fn orders_served(stop: Stop, perches: [Point], dining_room: Point) -> List<Order> {
  if stop.shift.unfixed.is_empty() {
    return if stop.after_serving(dining_room) is none { [] } else { [[]] }
  }

  var found = List<Order>()
  for goal in stop.shift.unfixed {
    next = stop.after_saving(goal, perches) else continue
    for rest in orders_served(next, perches, dining_room) { found.push([goal.dish] + rest) }
  }

  found
}

test "it finds a route for every order that orders.tests wins, and the marks add two in the cellar" {
  set_time_limit(300s)
  level = Level.all[each(0..5)]
  start = Stop { perch: level.kitchen().start, shift: Shift(level.kitchen()) }
  found = orders_served(start, directions.perches(level), directions.dining_room_perch(level))
  known = winning_orders(level)
  expect known.all(it => found.has(it))
  expect found.size == known.size + if level == :cellar { 2 } else { 0 }
}
