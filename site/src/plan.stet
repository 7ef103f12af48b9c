// A plan is a kitchen's mistakes, in the order that the player means to save them.
import ./geometry { Point }
import ./kitchen { Dish, Mistake }
import ./shift { Shift }
import ./wayfinder

// The plan that a saved order stands for. `tickets` are the kitchen's mistakes, as they came in.
pub fn restore(order: [Dish], tickets: [Mistake]) -> List<Mistake> {
  spec has_each_once = order.size == tickets.size
    and every ticket in tickets { order.has(ticket.dish) }

  // Whatever was saved, no ticket is lost, repeated or brought in from another kitchen.
  claim is_permutation(result, tickets)
  claim if not has_each_once { result == tickets }
  claim if has_each_once {
    every i in 1..result.size {
      order.find(result[i - 1].dish) is some(earlier)
        and order.find(result[i].dish) is some(later)
        and earlier <= later
    }
  }

  is_whole = order.size == tickets.size and tickets.all(it => order.has(it.dish))
  if not is_whole { return tickets.list() }
  tickets.sorted_by(it => order.find(it.dish) else panic("a whole order has every dish"))
}

// `ruined` is the dishes that are still to save when the leg begins, in the plan's order.
pub data Leg { number: Int, ruined: List<Mistake> }

// The last leg has no dish, and goes to the dining room.
pub fn Leg.goal(self) -> Mistake? { @ruined.first() }

// Such as "3 of 5".
pub fn Leg.place_in(self, plan: [Mistake]) -> Text { "{@number} of {plan.size + 1}" }

// Such as "the burning sauce".
pub fn Leg.destination(self) -> Text {
  if @goal() is some(goal) {
    "the {goal.dish.ruined_name.lower_ascii()}"
  } else {
    "the dining room"
  }
}

pub fn Leg.name(self, plan: [Mistake]) -> Text { "Leg {@place_in(plan)}: to {@destination()}" }

// What's written on a dish's ticket and on its pin.
pub fn label(plan: [Mistake], mistake: Mistake, ruined: [Mistake]) -> Text {
  if ruined.has(mistake) and plan.find(mistake) is some(index) { "{index + 1}" } else { "✓" }
}

// What's left of the plan, at this point in a shift.
pub fn legs(plan: [Mistake], shift: Shift) -> List<Leg> {
  claim result.is_empty() == (shift.stance == :served)

  // There's a leg with the number of each ruined dish's ticket, and one more, and they're in order.
  claim if shift.stance != :served {
    every number in 1..=plan.size + 1 {
      result.any(leg => leg.number == number)
        == (number > plan.size or shift.unfixed.has(plan[number - 1]))
    }
  }

  claim every i in 1..result.size { result[i - 1].number < result[i].number }

  // By a leg, the tickets above it have been saved, and no dish that he has saved has come back.
  claim every leg in result {
    1 <= leg.number <= plan.size + 1
      and leg.ruined == plan[leg.number - 1..].filter(it => shift.unfixed.has(it))
  }

  if shift.stance == :served { return [] }
  var found = List<Leg>()
  for index in 0..=plan.size {
    if index == plan.size or shift.unfixed.has(plan[index]) {
      found.push(Leg {
        number: index + 1,
        ruined: plan[index..].filter(it => shift.unfixed.has(it)),
      })
    }
  }

  found
}

// Each leg's part of the line from the chef, through the dishes that are left, to the dining room.
pub fn lines(remaining: [Leg], shift: Shift) -> List<List<Point>> {
  room = shift.kitchen.dining_room
  guests = Point { x: (room.left + room.right) / 2, y: room.y + 24 }
  stops = [shift.body.gaze().eye] + remaining.map(leg => leg.goal()?.center() else guests)
  List.filled_by(remaining.size, i => wayfinder.path(shift.kitchen, stops[i], stops[i + 1]))
}
