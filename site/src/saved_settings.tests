import test_tabs { css, wait }
import ./helpers { Silence, hold, open_ears_after_a_frame, start_planning }
import ./sound { Speaker }

with test_tabs, Speaker = Silence {}

test "the sound can be turned off, and stays off" {
  tab = start_planning()
  expect tab.is_checked("Sound")
  tab.click("Sound")
  tab.reload()
  tab.click("Play")
  expect not tab.is_checked("Sound")
  tab.click("Take off")
  hold(tab, ["left", "right"], 2s)
  expect Speaker.play.calls.is_empty() and Speaker.set_steam.calls.all(it => it.args.open_ears == 0)
}

test "with the ears swapped, the left key opens the right ear, and the page says so" {
  tab = start_planning()
  tab.click("Left key flies left")
  tab.click("Kitchens")
  expect tab.has_text(css(".keys li:first-child"), "Right ear tips him left")
  tab.click("Play")
  tab.click("Take off")
  wait(1s)
  tab.key_down("left")
  expect open_ears_after_a_frame(tab) == [:right]
  expect tab.texts(css(".pad.left[aria-pressed=true] span")) == ["Right ear"]
}
