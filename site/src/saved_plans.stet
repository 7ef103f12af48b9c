// The orders that the browser remembers between visits. Each kitchen has a slot of its own, so an
// order that can't be read costs no other.
import storage
import ./kitchen { Dish, Mistake }
import ./levels { Level }
import ./plan

live bistro = storage.slot("chef-plan-bistro", List<Dish>())
live brasserie = storage.slot("chef-plan-brasserie", List<Dish>())
live patisserie = storage.slot("chef-plan-patisserie", List<Dish>())
live cellar = storage.slot("chef-plan-cellar", List<Dish>())
live hotel = storage.slot("chef-plan-hotel", List<Dish>())

pub fn recall(level: Level) -> List<Mistake> {
  order = match level {
    :bistro => @bistro.value
    :brasserie => @brasserie.value
    :patisserie => @patisserie.value
    :cellar => @cellar.value
    :hotel => @hotel.value
  }

  plan.restore(order, level.kitchen().mistakes)
}

pub fn keep(level: Level, tickets: [Mistake]) {
  order = tickets.map(it => it.dish)
  match level {
    :bistro => @bistro.set(order)
    :brasserie => @brasserie.set(order)
    :patisserie => @patisserie.set(order)
    :cellar => @cellar.set(order)
    :hotel => @hotel.set(order)
  }
}
