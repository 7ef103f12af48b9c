import ./orders { Order, winning_orders }

// The orders that it finds a whole route for. Those that begin alike share their first legs.
fn orders_served(stop: Stop, perches: [Point]) -> List<Order> {
  if stop.shift.unfixed.is_empty() {
    return if stop.after_serving(perches[perches.size - 1]) is none { [] } else { [[]] }
  }

  var found = List<Order>()
  for goal in stop.shift.unfixed {
    next = stop.after_saving(goal, perches) else continue
    for rest in orders_served(next, perches) { found.push([goal.dish] + rest) }
  }

  found
}

test "it finds a route for every order that orders.tests wins, and the marks add two in the cellar" {
  set_time_limit(300s)
  level = Level.all[each(0..5)]
  start = Stop { perch: level.kitchen().start, shift: Shift(level.kitchen()) }
  (found, known) = (orders_served(start, wayfinder.perches(level)), winning_orders(level))
  expect known.all(it => found.has(it))
  expect found.size == known.size + if level == :cellar { 2 } else { 0 }
}
