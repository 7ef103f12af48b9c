import test_tabs { BrowserTab, css, open_tab, wait }
import ./helpers {
  Silence, enter, fly, hold, kitchen_stars, psi_shown, saved_and_time, saved_shown, start_flying,
  start_planning, ticket_names, time_shown,
}
import ./routes
import ./sound { Speaker }

with test_tabs, Speaker = Silence {}

const no_stars: List<Text> = ["☆☆☆", "☆☆☆", "☆☆☆", "☆☆☆", "☆☆☆"]

test "any kitchen can be chosen, and has its own tickets" {
  tab = open_tab("/")
  expect tab.texts(css(".detail")) == ["2 dishes", "4 dishes", "3 dishes", "6 dishes", "7 dishes"]
  enter(tab, :patisserie)
  expect tab.is_visible("Kitchen 3 · par 1:15")
  expect ticket_names(tab) == ["Burning sauce", "Fallen cake", "Sunken soufflé"]
  expect tab.count(css(".station.ruined")) == 3 and tab.count(css("[data-material=glass]")) == 1
}

test "a win is remembered after a reload, and Play goes on to the next kitchen" {
  set_time_limit(120s)
  tab = start_flying()
  fly(tab, routes.route(:bistro))
  time = time_shown(tab)
  expect tab.count(css(".awards .won")) == 3
    and tab.has_text(css(".awards"), "{time}, against a par of 0:30")
  tab.click("Next kitchen")
  expect tab.is_visible("Kitchen 2 · par 0:45")
  tab.reload()
  expect kitchen_stars(tab)[..2] == ["★★★", "☆☆☆"] and tab.texts(css(".detail"))[0] == time
  tab.click("Play")
  expect tab.is_visible("Kitchen 2 · par 0:45")
}

test "a slow win with a retry earns one star" {
  set_time_limit(120s)
  tab = start_flying()
  wait(10s)
  tab.press("r")
  fly(tab, routes.route(:bistro))
  expect tab.texts(css(".awards .star")) == ["★", "☆", "☆"]
    and tab.has_text(css(".awards"), "1 retry")
  tab.reload()
  expect kitchen_stars(tab)[0] == "★☆☆"
}

test "a retry costs its own star, and a long pause doesn't cost the one for par" {
  set_time_limit(120s)
  tab = start_flying()
  tab.click("Retry")
  tab.press("p")
  wait(31s)
  tab.press("p")
  fly(tab, routes.route(:bistro))
  expect tab.texts(css(".awards .star")) == ["★", "★", "☆"]
  tab.reload()
  expect kitchen_stars(tab)[0] == "★★☆"
}

test "a win doesn't spoil the records that another tab saved during the flight" {
  set_time_limit(120s)
  tab = start_flying()
  fast = `{"ticks":1200,"has_no_retries":false}`
  elsewhere = "\{\"by_kitchen\":\{\"bistro\":{fast},\"cellar\":{fast}}}"
  tab.store(:local, "chef-records", elsewhere, is_heard: each(true, false))
  fly(tab, routes.route(:bistro))
  tab.reload()
  expect kitchen_stars(tab) == ["★★★", "☆☆☆", "☆☆☆", "★★☆", "☆☆☆"]
  expect tab.texts(css(".detail"))[0] == "0:10.0"
}

test "the flight behind the title wins no stars, and starts again" {
  set_time_limit(120s)
  tab = open_tab("/")
  tab.set_frame_rate(10)
  expect test_tabs.becomes_true(30s, () => tab.count(css(".delighted")) == 1)
  wait(4s)
  expect tab.count(css(".station.ruined")) == 2 and kitchen_stars(tab) == no_stars
}

test "a demonstration ignores R and P, wins no stars, and hands back a fresh kitchen" {
  set_time_limit(120s)
  tab = start_planning()
  tab.set_frame_rate(10)
  tab.click("Show me")
  hold(tab, ["r", "p"], 10s)
  wait(20s)
  tab.click("My turn")
  expect tab.count(css(".station.ruined")) == 2 and tab.is_visible("Take off")
  tab.click("Kitchens")
  expect kitchen_stars(tab) == no_stars
}

test "a demonstration that's stopped halfway leaves the player none of its work" {
  set_time_limit(120s)
  tab = start_planning()
  tab.set_frame_rate(10)
  tab.click("Show me")
  wait(10s)
  tab.press("p")
  expect saved_shown(tab) == "1 of 2"
  if each(true, false) { tab.press("escape") } else { tab.click("Stop") }
  tab.click("Take off")
  expect saved_and_time(tab) == ["0 of 2", "0:00.0"] and psi_shown(tab) == 0
}

test "records that can't be read count as none" {
  tab = open_tab("/")
  tab.store(:local, "chef-records", `{"by_kitchen":{"bistro":{"ticks":-5,"has_no_retries":true}}}`)
  tab.reload()
  expect kitchen_stars(tab) == no_stars
}

test "records that can't be read are set aside at the next win" {
  set_time_limit(120s)
  tab = open_tab("/")
  tab.store(:local, "chef-records", "oops")
  tab.reload()
  expect kitchen_stars(tab) == no_stars
  for name in ["Play", "Take off"] { tab.click(name) }
  fly(tab, routes.route(:bistro))
  expect tab.stored(:local, "chef-records.unread") == "oops"
  tab.reload()
  expect kitchen_stars(tab) == ["★★★", "☆☆☆", "☆☆☆", "☆☆☆", "☆☆☆"]
}

test "the last kitchen's card leads to the title, and Play to the first that isn't won" {
  set_time_limit(120s)
  tab = open_tab("/")
  tab.set_frame_rate(20)
  enter(tab, :hotel)
  tab.click("Take off")
  fly(tab, routes.route(:hotel), level: :hotel)
  time = time_shown(tab)
  expect tab.texts(css(".outcome button")) == ["Hang up the hat", "Fly it again"]
  tab.click("Hang up the hat")
  expect kitchen_stars(tab) == ["☆☆☆", "☆☆☆", "☆☆☆", "☆☆☆", "★★★"]
    and tab.texts(css(".detail"))[4] == time
  tab.click("Play")
  expect tab.texts(css(".planner h2")) == ["The Bistro"]
}
