// A plan is a kitchen's mistakes, in the order that the player means to save them.
import ./kitchen { Dish, Mistake }

// The plan that a saved order stands for. `tickets` are the kitchen's mistakes, as they came in.
pub fn restore(order: [Dish], tickets: [Mistake]) -> List<Mistake> {
  spec has_each_once = order.size == tickets.size
    and every ticket in tickets { order.has(ticket.dish) }

  // Whatever was saved, no ticket is lost, repeated or brought in from another kitchen.
  claim is_permutation(result, tickets)
  claim if not has_each_once { result == tickets }
  claim if has_each_once {
    every i in 1..result.size {
      order.find(result[i - 1].dish) is some(earlier)
        and order.find(result[i].dish) is some(later)
        and earlier <= later
    }
  }

  is_whole = order.size == tickets.size and tickets.all(it => order.has(it.dish))
  if not is_whole { return tickets.list() }
  tickets.sorted_by(it => order.find(it.dish) else panic("a whole order has every dish"))
}
