import test_tabs { css, open_tab }
import ./helpers { Silence, enter, fly, kitchen_stars, move_to_top, start_planning, ticket_dishes }
import ./routes
import ./sound { Speaker }

with test_tabs, Speaker = Silence {}

test "orders are kept through Kitchens and a reload, and a damaged one costs nothing else" {
  set_time_limit(120s)
  records = `{"by_kitchen":{"bistro":{"ticks":1200,"has_no_retries":true}}}`
  settings = `{"has_sound":false,"swaps_ears":true}`
  tab = open_tab("/")
  tab.store(:local, "chef-records", records)
  tab.store(:local, "chef-settings", settings)
  for (level, dish) in [(Level.brasserie, Dish.toast), (Level.bistro, Dish.sauce)] {
    enter(tab, level)
    move_to_top(tab, dish)
    tab.click("Kitchens")
  }

  tab.reload()
  enter(tab, :brasserie)
  expect ticket_dishes(tab) == [:toast, :soup, :sauce, :cake]
  enter(tab, :bistro)
  expect ticket_dishes(tab) == [:sauce, :cake]
  enter(tab, :cellar)
  expect ticket_dishes(tab) == [:cake, :roast, :soup, :sundae, :sauce, :toast]

  expect tab.stored(:local, "chef-plan-brasserie") == `["toast","soup","sauce","cake"]`
  for damaged in [`["soup","soup","sauce","cake"]`, `["toast","soup","sauce","pie"]`, `["toa`] {
    tab.store(:local, "chef-plan-brasserie", damaged)
    tab.reload()
    expect kitchen_stars(tab)[0] == "★★★"
    enter(tab, :brasserie)
    expect ticket_dishes(tab) == [:soup, :toast, :sauce, :cake]
    enter(tab, :bistro)
    expect ticket_dishes(tab) == [:sauce, :cake]
    expect not tab.is_checked("Sound") and tab.is_checked("Left key flies left")
  }

  expect tab.stored(:local, "chef-records") == records
  expect tab.stored(:local, "chef-settings") == settings
}

test "every kitchen keeps its own order, even while the storage is full" {
  set_time_limit(120s)
  is_full = each(false, true)
  tab = open_tab("/")
  tab.set_storage_full(is_full)
  for level in Level.all {
    enter(tab, level)
    move_to_top(tab, level.kitchen().mistakes[1].dish)
  }

  if not is_full { tab.reload() }
  for level in Level.all {
    var order = level.kitchen().mistakes.map(it => it.dish)
    order.swap(0, 1)
    enter(tab, level)
    expect ticket_dishes(tab) == order
  }
}

test "the next kitchen opens with its own order" {
  set_time_limit(120s)
  tab = start_planning()
  tab.store(:local, "chef-plan-brasserie", `["cake","toast","soup","sauce"]`)
  tab.click("Take off")
  fly(tab, routes.route(:bistro))
  tab.click("Next kitchen")
  expect ticket_dishes(tab) == [:cake, :toast, :soup, :sauce]
}
