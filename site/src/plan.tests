import random
import ./levels { Level }

fn restored(order: [Dish]) -> List<Dish> {
  restore(order, Level.brasserie.kitchen().mistakes).map(it => it.dish)
}

test restored {
  [:cake, :toast, :soup, :sauce]         => [:cake, :toast, :soup, :sauce]
  []                                     => [:soup, :toast, :sauce, :cake]
  [:cake, :toast, :soup]                 => [:soup, :toast, :sauce, :cake]
  [:cake, :soup, :soup, :sauce]          => [:soup, :toast, :sauce, :cake]
  [:cake, :roast, :soup, :sauce]         => [:soup, :toast, :sauce, :cake]
  [:cake, :toast, :soup, :sauce, :cake]  => [:soup, :toast, :sauce, :cake]
  [:cake, :toast, :soup, :sauce, :roast] => [:soup, :toast, :sauce, :cake]
}

test "any plan comes back from its dishes" (level: Level, seed: u32) {
  var shuffled = copy level.kitchen().mistakes, rng = random.new(seed)
  rng.shuffle(edit shuffled)
  expect restore(shuffled.map(it => it.dish), level.kitchen().mistakes) == shuffled
}
