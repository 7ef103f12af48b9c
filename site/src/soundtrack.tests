import test_tabs { wait }
import ./helpers { Silence, fly, start_flying, start_planning, to_the_cake }

with test_tabs, Speaker = Silence {}

test "his ears hiss until the game is paused, and a repair rings out" {
  tab = start_flying()
  fly(tab, to_the_cake)
  expect Speaker.play.calls.size == 1 and Speaker.play.calls[0].args.event is :repaired(_)
  tab.key_down("left")
  wait(100ms)
  expect Speaker.set_steam.calls.last()?.args.open_ears == 1
  tab.press("p")
  expect Speaker.set_steam.calls.last()?.args.open_ears == 0
}

test "a demonstration falls silent while its tab is hidden" {
  tab = start_planning()
  tab.click("Show me")

  // By now the autopilot has filled the boiler, and is tipping toward the cake on one ear.
  wait(5700ms)
  expect Speaker.set_steam.calls.last()?.args.open_ears == 1
  tab.hide()
  expect Speaker.set_steam.calls.last()?.args.open_ears == 0
}
